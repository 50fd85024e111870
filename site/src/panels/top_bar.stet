// The time, the round and the takings.
import icons { Icon }
import ../game
import ../rules/evening { clock_text, closing_time, minute_start }
import ../rules/stall { Stall }
import ../sound
import ./button { Button }
import ./words { rupees }

pub view TopBar(stall: Stall) {
  live time_gone = minute_start(min(stall.now, closing_time))

  <header class="top-bar">
    <Button
      class="icon"
      aria-label={if sound.is_muted { "Unmute" } else { "Mute" }}
      on.press={sound.toggle()}
    >
      <Icon name={if sound.is_muted { icons.volume_x } else { icons.volume_2 }}/>
    </Button>
    <dl>
      <div class="clock">
        <dt>
          if stall.is_open() { "Open until 9" } else { "Last plates" }
        </dt>
        <dd role="timer">{clock_text(stall.now)}</dd>
        <dd class="sands" aria-hidden="true">
          <span style.width="{@time_gone * 100 / closing_time}%"></span>
        </dd>
      </div>
      <div class="round">
        <dt>"Round"</dt>
        <dd>
          <span class="length" key={stall.round.length}>"{stall.round.length}"</span>
          if stall.round.tip_rate() > 1 {
            <span class="rate">"tips ×{stall.round.tip_rate()}"</span>
          }
        </dd>
      </div>
      <div class="takings"><dt>"Takings"</dt><dd>{rupees(stall.takings())}</dd></div>
    </dl>
    <Button class="icon" aria-label="Pause" on.press={game.pause()}>
      <Icon name={icons.pause}/>
    </Button>
  </header>
}
