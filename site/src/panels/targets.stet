import icons { Icon }
import ../rules/evening { Evening }
import ../rules/goals { targets }
import ./words { rupees }

// What an evening's three stars take, with a note below.
pub view Targets(evening: Evening, title: Str, note: Str) {
  live target = targets(evening)

  <div class="targets">
    <ul aria-label="Targets for {title}">
      <li><Icon name={icons.star}/>"Take {rupees(@target.takings)}"</li>
      <li><Icon name={icons.star}/>"Round of {@target.round}"</li>
      <li><Icon name={icons.star}/>"{@target.more_plates} more plates"</li>
    </ul>
    <p>{note}</p>
  </div>
}
