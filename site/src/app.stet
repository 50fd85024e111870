// One More Pani Puri: fill shells for a circle of eaters, and keep the round unbroken.
import ./commands
import ./controls
import ./game
import ./panels/goal_strip { GoalStrip }
import ./panels/help { Help }
import ./panels/menu { Menu }
import ./panels/pause { Pause }
import ./panels/shop { Shop }
import ./panels/sides { Bills, Goals }
import ./panels/summary { Summary }
import ./panels/top_bar { TopBar }
import ./presses
import ./scene/preview { preview, unopened }
import ./scene/scene { Scene }
import ./sound
import ./speaker { Speaker, WebAudio }
import ./this_week

with Speaker = WebAudio {}

// Nothing is written to the browser's storage but the start of a week, a purchase, the closing of
// an evening, taking one back, and muting.
claim never uses Storage.set except [
  this_week.start,
  this_week.buy,
  game.close_up,
  game.try_again,
  sound.toggle,
]

// Every note goes through `sound.play`, which looks at whether the game is muted.
claim never uses Speaker.start except [sound.play]

fn key_down(event: KeyEvent) {
  presses.key_down(event)
  controls.key_down(event)
  commands.key_down(event)
}

view Page() {
  <main
    class="street"
    on.keydown={key_down(event)}
    on.keyup={controls.key_up(event)}
    on.pointerdown={presses.pointer_down(event)}
  >
    <controls.HoldArea>
      if game.is_at_stall {
        <Scene stall={game.stall}/>
      } else if game.phase == :shop and this_week.saved is some(week) {
        <Scene stall={unopened(week)}/>
      } else {
        <Scene stall={preview()}/>
      }
      if game.phase is :playing | :paused { <GoalStrip stall={game.stall}/> }
    </controls.HoldArea>
    match game.phase {
      :menu => <Menu/>
      :shop => if this_week.saved is some(week) { <Shop week={week}/> }
      :playing | :paused => {
        <TopBar stall={game.stall}/>
        <Goals stall={game.stall} title={game.title}/>
        <Bills bills={game.stall.circle.bills}/>
      }
      :over(ending) => <Summary stall={game.stall} ending={ending}/>
    }
    if commands.shows_help {
      <Help on.close={commands.close_help()}/>
    } else if game.phase == :paused {
      <Pause/>
    }
  </main>
}
