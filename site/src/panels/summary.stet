// The last screen: how the evening went, and what to try next.
import browser
import icons { Icon }
import ../game { Ending }
import ../presses
import ../rules/bill { shell_price }
import ../rules/evening { Evening }
import ../rules/goals { Goal, Score }
import ../rules/happening { Mishap }
import ../rules/review { commonest_mishap, mishap_count }
import ../rules/saved_week { Outcome }
import ../rules/stall { Stall }
import ./button { Button }
import ./cash_box { CashBox, Uncounted }
import ./goal_words
import ./guard { Guard }
import ./ledger { Ledger }
import ./round_chart { RoundChart }
import ./stars { Stars }
import ./way_on { WayOn }
import ./words { rupees }

table verdict(stars: Int) -> Str {
  0    => "A soggy sort of evening"
  1    => "Finding the rhythm"
  2    => "Word is getting round"
  else => "The best stall in town"
}

// In a week, this is bigger news than the stars.
table news(outcome: Outcome) -> Str? {
  :lost(_)  => "The week is lost"
  :finished => "The week is finished"
  :goes_on  => none
}

table lesson(mishap: Mishap, count: Int) -> Text {
  :soggy      | _ => "{count.with_noun("shell", "shells")} went soggy. Skip people who are still chewing, or give them less."
  :burst      | _ => "{count.with_noun("shell", "shells")} burst in your hand. Let go as soon as one starts to shake."
  :snubbed    | _ => "You skipped someone who was ready {count.with_noun("time", "times")}. Tap only while their ring is green."
  :walked_off | _ => "{count.with_noun("person", "people")} walked off. When the circle is crowded, pour less and skip the slow eaters."
}

pub view Summary(stall: Stall, ending: Ending) {
  match ending {
    :single => <Report stall={stall}>
      <Review stall={stall}/>
      <div class="actions">
        <Button class="primary" on.press={game.start()}>"Play again"</Button>
        <Button on.press={game.show_menu()}>"Choose an evening"</Button>
      </div>
    </Report>
    :counted(sum) => <Report class="of-week" stall={stall} headline={news(sum.outcome)}>
      <CashBox sum={sum}/>
      <WayOn second_try={sum.second_try}/>
      <Review stall={stall}/>
    </Report>
    :uncounted => <Report class="of-week" stall={stall} headline="This one didn't count">
      <Uncounted/>
      <WayOn second_try={none}/>
      <Review stall={stall}/>
    </Report>
  }
}

// What every summary has. The children go below the takings.
view Report(stall: Stall, children: view(), headline: Str? = none, ...section) {
  live stars = Score.of(stall).stars(stall.evening)
  var ready_at = 0.0

  // A Space that's left over from play mustn't scroll the summary, even from a focus outside it.
  task keep_still {
    window.on_keydown(event => {
      is_on_control = event.target_element?.matches("button, select") else false
      if event.key == " " and not is_on_control and not presses.space_began_since(@ready_at) {
        event.prevent_default()
      }
    })
  }

  <Guard on.start={@ready_at = value}>
    <section ... class="summary">
      <div class="result">
        <header>
          <p>{game.title}</p>

          // The focus comes here and not to a button, in case the player is still pressing Space.
          <h1 tabindex="-1" autofocus>{headline else verdict(@stars)}</h1>
          <Stars count={@stars}/>
        </header>
        <Takings stall={stall}/>
        children()
      </div>
      <Ledger bills={stall.circle.bills}/>
      <p class="more" aria-hidden="true">
        <Icon name={icons.arrow_down}/>"More bills below, {stall.circle.bills.size} in all"
      </p>
      <div class="lid"></div>
    </section>
  </Guard>
}

view Takings(stall: Stall) {
  live eaten = stall.circle.bills.sum(bill => bill.eaten)

  <dl class="sums">
    <div>
      <dt>"{@eaten.with_noun("shell", "shells")} at {rupees(shell_price)}"</dt>
      <dd>{rupees(stall.billed())}</dd>
    </div>
    <div><dt>"Tips"</dt><dd>{rupees(stall.tips())}</dd></div>
    <div class="total"><dt>"Takings"</dt><dd>{rupees(stall.takings())}</dd></div>
  </dl>
}

// The goals, the round and what to do better.
view Review(stall: Stall) {
  <GoalList score={Score.of(stall)} evening={stall.evening}/>
  if stall.round.longest > 0 { <RoundChart stall={stall}/> }
  <p class="lesson">
    if commonest_mishap(stall.diary) is some(mishap) {
      {lesson(mishap, mishap_count(stall.diary, mishap))}
    } else {
      "One unbroken round, from the first shell to the last. Shabash!"
    }
  </p>
}

view GoalList(score: Score, evening: Evening) {
  <ul class="goal-list">
    for goal in Goal.all {
      is_met = score.meets(goal, evening)
      <li class.met={is_met}>
        <Icon name={if is_met { icons.check } else { icons.x }}/>
        <span>{goal_words.in_full(goal, evening)}</span>
        <b>"{score.toward(goal)}"</b>
      </li>
    }
  </ul>
}
