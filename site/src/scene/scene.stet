// The stall and the circle of people round it.
import ../rules/circle { place_count }
import ../rules/stall { Stall }
import ./big_shell { BigShell }
import ./eater { Eater }

pub view Scene(stall: Stall) {
  live turn = if stall.circle.has_taker() { some(stall.circle.turn) } else { none }
  live taker = if @turn is some(place) { stall.circle.places[place] } else { none }

  <div class="stage">
    <svg class="action" viewBox="0 0 800 840" role="group" aria-label="The stall">
      for place in 0..place_count {
        if stall.circle.places[place] is some(customer) {
          <Eater
            key={customer.person.name}
            customer={customer}
            place={place}
            now={stall.now}
            has_turn={@turn == place}
          />
        }
      }
      <BigShell shell={stall.in_hand()} now={stall.now} standard={@taker?.kind().standard}/>
    </svg>
  </div>
}
