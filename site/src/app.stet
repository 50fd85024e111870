// One More Pani Puri: fill shells for a circle of eaters, and keep the round unbroken.
import ./controls
import ./game
import ./panels/menu { Menu }
import ./panels/sides { Bills, Goals }
import ./panels/summary { Summary }
import ./panels/top_bar { TopBar }
import ./scene/preview { preview }
import ./scene/scene { Scene }

view Page() {
  <main class="street dark" on.keydown={controls.key_down(event)} on.keyup={controls.key_up(event)}>
    <controls.HoldArea>
      if game.phase == :menu { <Scene stall={preview()}/> } else { <Scene stall={game.stall}/> }
    </controls.HoldArea>
    match game.phase {
      :menu => <Menu/>
      :playing => {
        <TopBar stall={game.stall}/>
        <Goals stall={game.stall}/>
        <Bills bills={game.stall.circle.bills}/>
      }
      :over => <Summary stall={game.stall}/>
    }
  </main>
}
