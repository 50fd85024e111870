// One customer in the scene, with their timer, their bowl and their name.
import ../rules/circle { Place }
import ../rules/customer { Customer }
import ../rules/shell { Shell }
import ./badge { Badge }
import ./face { expression_of }
import ./figure { Figure }
import ./layout { head_spot }

pub view Eater(customer: Customer, place: Place, now: Int, has_turn: Bool) {
  live spot = head_spot(place)

  <g
    class="eater"
    class.turn={has_turn}
    data-person={customer.person.name}
    transform="translate({@spot.x} {@spot.y})"
  >
    <g class="arrival">
      <ellipse class="spotlight" cy="150" rx="96" ry="40"/>
      <Timer customer={customer} now={now}/>
      <Figure person={customer.person} expression={expression_of(customer, now)}/>
      <Bowl shells={customer.bowl} now={now}/>
      <NameTag customer={customer}/>
    </g>
  </g>
}

// The ring stops at their shoulders, so that none of it is hidden.
const arc = "M-48 40 A62.5 62.5 0 1 1 48 40"

// The ring runs down in green while they chew, and then in amber while their patience lasts.
view Timer(customer: Customer, now: Int) {
  live is_chewing = customer.is_chewing(now)
  live left = customer.timer_left(now)

  <circle class="backing" r="56"/>
  <path class="track" d={arc}/>
  <path
    class="timer"
    class.chewing={@is_chewing}
    class.urgent={customer.is_about_to_leave(now)}
    d={arc}
    pathLength="1000"
    stroke-dasharray="{@left} 1000"
  />
}

view Bowl(shells: List<Shell>, now: Int) {
  <g transform="translate(0 96)">
    <ellipse class="bowl-inside" rx="34" ry="8"/>
    for index, shell in shells key index {
      sogginess = F64(shell.sogginess(now)) / 100.0
      <g
        class="waiting-shell"
        transform="translate({index * 18 - (shells.size - 1) * 9} 6) scale({1.0 + 0.25 * sogginess} {1.0 - 0.4 * sogginess})"
      >
        <circle
          cy="-17"
          r="17"
          fill="hsl({38.0 + 30.0 * sogginess} {80.0 - 45.0 * sogginess}% {58.0 - 26.0 * sogginess}%)"
        />
        <ellipse class="opening" cy="-26" rx="8" ry="4"/>
      </g>
    }
    <path class="bowl" d="M-34 0 Q0 14 34 0 Q28 22 0 22 Q-28 22 -34 0 Z"/>
  </g>
}

// There's a dot for each shell of the plate, a badge for a regular or a doubter, and a heart once
// the plate is pleasing them.
view NameTag(customer: Customer) {
  live size = customer.kind().plate_size

  <g class="tag" transform="translate(0 132)">
    <rect x="-68" width="136" height="50" rx="16"/>
    <text y="23">{customer.person.title}</text>
    for index in 0..@size {
      <circle
        class="dot"
        class.eaten={index < customer.plate.eaten}
        cx={index * 18 - (@size - 1) * 9}
        cy="37"
        r="6"
      />
    }
    <g transform="translate(-64 -2)"><Badge standing={customer.standing}/></g>
    if customer.is_pleased() {
      <path class="heart" d="M64 14 C40 -2 52 -18 64 -7 C76 -18 88 -2 64 14 Z"/>
    }
  </g>
}
