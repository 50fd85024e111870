// The buttons that lead on from a week's summary, and its offer of a second try.
import ../game
import ../rules/saved_week { SecondTry }
import ../this_week
import ./button { Button }
import ./question { Question }

// How the offer of a second try stands.
type Offer = unmade | open | asking | withdrawn

// This goes by the week as it's saved now, which another tab may have changed.
pub view WayOn(second_try: SecondTry?) {
  var offer = if second_try is none { Offer.unmade } else { :open }

  // Once it's withdrawn it stays so, even if the other tab's new week is then lost too.
  task withdraw {
    run while second_try is some(it) and not it.stands(this_week.saved)

    @offer = :withdrawn
  }

  <div class="actions way-on">
    if this_week.saved is some(week) {
      <Button class="primary" on.press={game.show_shop()}>"On to {week.day().title}"</Button>
    } else {
      <Button class="primary" on.press={game.show_menu()}>"Back to the menu"</Button>
    }
    if @offer is :open | :asking {
      <Button on.press={@offer = :asking}>"Try tonight again"</Button>
    }
    if this_week.saved is not none { <Button on.press={game.show_menu()}>"Menu"</Button> }
  </div>
  if @offer == :withdrawn {
    <p class="too-late" role="status">
      "Another tab has changed the week, so tonight can't be tried again."
    </p>
  }
  if @offer == :asking and second_try is some(offered) {
    <Question
      title="Use your second try?"
      no="No, keep this one"
      yes="Yes, try again"
      on.answer={if value { game.try_again(offered) } else { @offer = :open }}
    >
      "{game.title} will be taken back, and you'll meet the same crowd again. "
      "You get one second try a week, and it stands even if it's worse."
    </Question>
  }
}
