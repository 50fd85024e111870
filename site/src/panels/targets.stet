import icons { Icon }
import ../rules/evening { Evening }
import ../rules/goals { Goal }
import ./goal_words

// What an evening's three stars take, with a note below.
pub view Targets(evening: Evening, title: Str, note: Str) {
  <div class="targets">
    <ul aria-label="Targets for {title}">
      for goal in Goal.all {
        <li><Icon name={icons.star}/>{goal_words.in_brief(goal, evening)}</li>
      }
    </ul>
    <p>{note}</p>
  </div>
}
