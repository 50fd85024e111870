// The panels on either side of the stall, in a window that's wide enough for them.
import icons { Icon }
import ../rules/bill { Bill, shell_price }
import ../rules/goals { Goal, Score, targets }
import ../rules/stall { Stall }
import ./goal_words
import ./words { farewell_text, rupees }

const bills_shown = 5

pub view Goals(stall: Stall, title: Str) {
  live score = Score.of(stall)

  <aside class="side-panel goals" aria-label="Goals">
    <h2>{title}</h2>
    <ul>
      for goal in Goal.all {
        <li class.met={@score.meets(goal, stall.evening)}>
          <Icon name={icons.star}/>
          <span>{goal_words.in_full(goal, stall.evening)}</span>
          <b>"{@score.toward(goal)}"</b>
          <progress
            aria-label={goal_words.in_full(goal, stall.evening)}
            value={@score.toward(goal)}
            max={targets(stall.evening).toward(goal)}
          ></progress>
        </li>
      }
    </ul>
  </aside>
}

pub view Bills(bills: List<Bill>) {
  live latest = bills[max(bills.size - bills_shown, 0)..].reversed()

  <aside class="side-panel bills" aria-label="Bills">
    <h2>"Latest bills"</h2>
    if bills.is_empty() {
      <p>"People pay as they leave: {rupees(shell_price)} for each shell that they ate."</p>
    }
    <ul>
      for bill in @latest key bill.person.name {
        <li class="slip farewell-{bill.farewell.name}">
          <strong>{bill.person.title}</strong>
          <b>"{bill.eaten} × {rupees(shell_price)} = {rupees(bill.amount)}"</b>
          <small>{farewell_text(bill.farewell)}</small>
          <small>
            if bill.tip > 0 { "{rupees(bill.tip)} tip" } else { "No tip" }
          </small>
        </li>
      }
    </ul>
  </aside>
}
