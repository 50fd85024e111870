// The rules in full, and a guide to who eats how.
import icons { Icon }
import widgets/dialog
import widgets/shortcuts
import ../commands
import ../rules/bill { shell_price }
import ../rules/gear { Item }
import ../rules/people { Kind, Person, doubter_margin }
import ../rules/plate { regular_tip }
import ../rules/round { step, top_rate }
import ../rules/shell { swallow_time }
import ../rules/week { Day, star_money }
import ../scene/badge { BadgeIcon }
import ../scene/figure { Figure }
import ./words { benefit_text, rupees, seconds }

table model_for(kind: Kind) -> (Str, Person) {
  :child       => ("Children", :pinky)
  :student     => ("Students", :kabir)
  :commuter    => ("Commuters", :imran)
  :auntie      => ("Aunties", :meena)
  :grandfather => ("Grandfathers", :gurdeep)
  :wrestler    => ("Wrestlers", :bheem)
}

pub view Help(on.close) {
  <dialog.Dialog
    class="help"
    aria-label="How to play"
    on.close={on.close()}
    on.keydown={commands.key_down_in_dialog(event)}
  >
    <header>
      <h2>"How to play"</h2>
      <button class="icon ghost" aria-label="Close" on.click={on.close()}>
        <Icon name={icons.x}/>
      </button>
    </header>
    <Rules/>
    <h3>"Who's who"</h3>
    <ul class="cast">
      for kind in Kind.all { <Profile kind={kind}/> }
    </ul>
    <h3>"A week at the stall"</h3>
    <WeekRules/>
    <h3>"Keys"</h3>
    <shortcuts.Sheet commands={commands.all}/>
  </dialog.Dialog>
}

view Rules() {
  <ul class="rules">
    <li>
      <b>"Hold Space, or press anywhere,"</b>
      " to fill a shell, and let go to serve it. A quick tap skips. Turns always go clockwise."
    </li>
    <li>
      <b class="green">"A green ring is a mouthful."</b>
      " Until it's gone, the next shell waits in their bowl. Fuller ones go soggy sooner."
    </li>
    <li>
      <b class="amber">"An amber ring is their patience."</b>
      " When it runs out, they walk off."
    </li>
    <li>
      <b class="pink">"A heart means that the plate is pleasing them."</b>
      " Fill past the dotted line, on average, and they'll tip and ask for another if they have room."
      " A soggy shell or a missed turn counts against it."
    </li>
    <li>
      <b>"The round"</b>
      " grows with each shell that's eaten, and tips rise every {step}, up to ×{top_rate}. It breaks when a shell"
      " collapses, when someone walks off, or when you skip someone who was ready."
    </li>
    <li>
      <b>"The bill"</b> " is {rupees(shell_price)} for each shell eaten. Soggy ones are free."
    </li>
  </ul>
}

view WeekRules() {
  live rents = Day.all.map(day => "{day.title} {rupees(day.rent)}").join(", ")

  <ul class="week-rules">
    <li>
      <b>"The cash box"</b>
      " starts empty. As each evening closes, its takings go in, with {rupees(star_money)} for each star, and"
      " the rent comes out. If the box can't cover it, the week is lost. Pay Diwali's to finish."
    </li>
    <li><b>"The rents"</b> " are {@rents}."</li>
    <li><b>"The shop"</b> " opens before each evening. What you buy lasts the week."</li>
    for item in Item.all {
      <li class="ware"><b>"{item.title}, {rupees(item.price)}."</b> " {benefit_text(item)}."</li>
    }
    <li>
      <b><BadgeIcon standing={:regular}/>"A regular"</b>
      " last left happily full, or stayed to the end. They have room for one more plate, and add"
      " {rupees(regular_tip)} to the tip for each one that pleases them."
    </li>
    <li>
      <b><BadgeIcon standing={:doubter}/>"A doubter"</b>
      " last left unimpressed, or walked off. Their plates need a mark {doubter_margin} higher, so their"
      " dotted line is higher too."
    </li>
    <li>
      <b>"One second try"</b>
      " comes with each week. “Try tonight again”, on an evening's summary, takes that evening back,"
      " even if it lost the week. The box is as it was, people forget it, and you return to the shop"
      " and the same crowd. The second try stands even if it's worse. Leaving the summary accepts the"
      " evening, and keeps the second try for later. A finished week can't be taken back."
    </li>
    <li>
      <b>"Your week is saved"</b>
      " as it starts, at each purchase, as each evening closes and when you take one back. An evening"
      " that you don't finish counts for nothing, and comes again with the same crowd."
    </li>
  </ul>
}

view Profile(kind: Kind) {
  live model = model_for(kind)

  <li>
    <svg viewBox="-70 -70 140 220" aria-hidden="true">
      <Figure person={@model.1} expression={:glad}/>
    </svg>
    <div>
      <strong>{@model.0}</strong>
      <span>"Up to {kind.appetite} plates of {kind.plate_size}"</span>
      <span>"Like them {kind.standard}% full"</span>
      <span>"Chew a full one {seconds(swallow_time(100, kind.slowness))}"</span>
      <span>"Then wait {seconds(kind.patience)}"</span>
    </div>
  </li>
}
