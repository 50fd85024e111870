// The stall and the circle of people round it.
import math { pi }
import ../rules/circle { Place, place_count }
import ../rules/evening { minute_start }
import ../rules/stall { Stall }
import ./big_shell { BigShell }
import ./counter { Counter }
import ./decorations { Decorations, Fireworks }
import ./eater { Eater }
import ./garland { Garland }
import ./layout { head_spot, shell_spot }
import ./reactions { Reactions }
import ./street { Street }

pub view Scene(stall: Stall) {
  live turn = if stall.circle.has_taker() { some(stall.circle.turn) } else { none }
  live taker = if @turn is some(place) { stall.circle.places[place] } else { none }

  <div class="stage">
    <svg viewBox="0 0 800 840" aria-hidden="true">
      <Street now={minute_start(stall.now)}/>
      <Decorations evening={stall.evening}/>
      <Line length={stall.line_length()}/>
      <Counter gear={stall.gear}/>
    </svg>
    <svg class="action" viewBox="0 0 800 840" role="group" aria-label="The stall">
      if stall.evening == :diwali { <Fireworks/> }
      <Garland round_length={stall.round.length}/>
      if @turn is some(place) { <Pointer place={place}/> }
      for place in 0..place_count {
        if stall.circle.places[place] is some(customer) {
          <Eater
            key={customer.person.name}
            customer={customer}
            place={place}
            now={stall.now}
            has_turn={@turn == place}
          />
        }
      }
      <BigShell
        shell={stall.in_hand()}
        now={stall.now}
        standard={@taker?.standard()}
        gear={stall.gear}
      />
      <Reactions stall={stall}/>
    </svg>
  </div>
}

// An arrowhead beside the shell, which points to whoever it's for.
view Pointer(place: Place) {
  live head = head_spot(place)
  live angle = F64(@head.y + 40 - shell_spot.y).atan2(F64(@head.x - shell_spot.x)) * 180.0 / pi

  <path
    class="pointer"
    d="M90 -19 L120 0 L90 19 L97 0 Z"
    transform="translate({shell_spot.x} {shell_spot.y}) rotate({@angle.round()})"
  />
}

// The people who are waiting for a place.
view Line(length: Int) {
  for index in 0..min(length, 4) {
    <path
      class="in-line"
      d="M0 -8 a13 13 0 1 1 .1 0 Z M-15 44 V10 Q-15 -6 0 -6 Q15 -6 15 10 V44 Z"
      transform="translate({128 - index * 36} 244)"
    />
  }
  if length > 0 {
    <text class="line-length" x="74" y="314">"{length} in line"</text>
  }
}
