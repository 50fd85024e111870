// The menu's offer of a week, to start or to carry on.
import ../game
import ../this_week
import ./question { Question }
import ./words { rupees }

pub view WeekOffer() {
  var is_asking = false

  fn start(replacing: Text?) { @is_asking = not game.start_week(replacing) }

  // Another tab may end the week that's being asked about.
  task drop_question {
    run while @is_asking and this_week.saved is none

    @is_asking = false
  }

  <section class="week-offer">
    <h2>"A week at the stall"</h2>
    <small>
      if this_week.best is some(best) {
        "Best week {rupees(best)}"
      } else {
        "Rent, a shop and regulars"
      }
    </small>
    <div class="buttons">
      if this_week.saved is some(week) {
        <button class="carry-on" on.click={game.show_shop()}>
          "Carry on with {week.day().title}"
        </button>
      }
      <button on.click={start(none)}>
        if this_week.saved is none { "Start a week" } else { "New week" }
      </button>
    </div>
  </section>
  if @is_asking and this_week.saved is some(week) {
    <Question
      title="Replace your week?"
      no="Keep it"
      yes="Replace it"
      on.answer={if value { start(week.id) } else { @is_asking = false }}
    >
      "Week {week.number} is waiting for {week.day().title}, with {rupees(week.box)} in the box. "
      "A new week would take its place."
    </Question>
  }
}
