// The first screen: what the game is, and which evening or week to play.
import ../game
import ../rules/evening { Evening }
import ./lobby { Actions, Lobby }
import ./stars { Stars }
import ./targets { Targets }
import ./week_offer { WeekOffer }
import ./words { rupees }

pub view Menu() {
  <Lobby class="menu">
    <hgroup>
      <h1>"One More " <em>"Pani Puri"</em></h1>
      <p>"Keep the whole circle eating, through the evening rush."</p>
    </hgroup>
    <ul class="basics">
      <li><b>"Hold"</b> " to fill a shell"</li>
      <li><b>"Release"</b> " to serve it"</li>
      <li><b>"Tap"</b> " to skip someone"</li>
    </ul>
    <p class="catch">
      "Fuller shells please more. But they take longer to swallow, they go soggy sooner, "
      "and everyone else is waiting while you pour."
    </p>
    <fieldset>
      <legend class="sr-only">"Evening"</legend>
      for evening in Evening.all { <Choice evening={evening}/> }
    </fieldset>
    <Targets
      evening={game.evening}
      title={game.evening.title}
      note="Your record is the most stars in one play."
    />
    <Actions takes_focus on.open={game.start()}/>
    <WeekOffer/>
  </Lobby>
}

view Choice(evening: Evening) {
  live best = game.records.value.best(evening)

  <label class="choice">
    <input
      type="radio"
      name="evening"
      aria-label={evening.title}
      checked={game.evening == evening}
      on.change={game.choose(evening)}
    />
    <strong>{evening.title}</strong>
    <Stars count={@best?.stars else 0}/>
    <small>
      if @best is some(best) {
        "Best takings {rupees(best.takings)} · longest round {best.round}"
      } else {
        "Up to {evening.circle_size} at once, for two minutes"
      }
    </small>
  </label>
}
