// The shell in the vendor's hand, drawn large and cut open so that its filling shows.
import ../rules/gear { Gear }
import ../rules/shell { Fill, Shell }
import ./layout { shell_spot }

const crust = "M-36 -66 A75 75 0 1 0 36 -66 L27 -57 L17 -66 L6 -56 L-6 -65 L-16 -56 L-27 -64 Z"

// The inside runs from y = 62 at the bottom to y = -54 at the brim.
fn level(fill: Fill) -> F64 { F64(6200 - 116 * fill) / 100.0 }

// `standard` is how full the next person likes it, if there is a next person.
pub view BigShell(shell: Shell?, now: Int, standard: Fill?, gear: Gear) {
  live fill = shell?.fill else 0
  live sogginess = shell?.sogginess(now) else 0

  <g transform="translate({shell_spot.x} {shell_spot.y})">
    <clipPath id="shell-inside"><circle r="63"/></clipPath>
    <g class="big-shell" class.thick={gear.has_thick_shells} class.straining={@fill == 100}>
      <path class="crust" d={crust}/>
      <g clip-path="url(#shell-inside)">
        <rect class="hollow" x="-63" y="-54" width="126" height="120"/>
        <Filling/>
        if shell is not none { <Water fill={@fill}/> }
        if standard is some(liked) { <path class="liking" d="M-63 {level(liked)} H63"/> }
      </g>
      <path class="shine" d="M-66 -18 A68 68 0 0 1 -46 -50"/>
      <path class="sog" d={crust} opacity={F64(@sogginess) / 160.0}/>
      if @sogginess > 30 {
        <path class="crack" d="M8 75 l-8 -20 l12 -12 l-9 -18 M-70 24 l18 -4 l6 -14"/>
      }
      if shell is not none { <text class="percent" y="44">"{@fill}%"</text> }
    </g>
    <Ladle
      is_pouring={shell is not none and @fill < 100}
      reach={level(@fill)}
      is_big={gear.has_ladle}
    />
  </g>
}

view Filling() {
  <path class="potato" d="M-44 52 Q-26 34 -8 44 Q10 32 26 44 Q38 40 46 52 V66 H-44 Z"/>
  for (x, y) in [(-24, 46), (-2, 52), (20, 46)] key x {
    <circle class="chickpea" cx={x} cy={y} r="6.5"/>
  }
}

view Water(fill: Fill) {
  <g class="water" transform="translate(0 {level(fill)})">
    <path
      class="wave"
      d="M-120 0 q15 -6 30 0 t30 0 t30 0 t30 0 t30 0 t30 0 t30 0 t30 0 V130 H-120 Z"
    />
    for (x, y) in [(-34, 18), (24, 14), (40, 44), (-14, 84), (-44, 52), (16, 92)] key x {
      <ellipse class="herb" cx={x} cy={y} rx="4.5" ry="2.5"/>
    }
  </g>
}

view Ladle(is_pouring: Bool, reach: F64, is_big: Bool) {
  if is_pouring {
    <path class="stream" class.wide={is_big} d="M6 -104 Q0 -92 0 -70 V{reach}"/>
  }
  <g transform="translate(30 -112)">
    <g class="ladle" class.big={is_big} class.tipped={is_pouring}>
      <path class="handle" d="M22 -6 L46 -30"/>
      <path class="cup" d="M-25 -6 H25 A25 25 0 0 1 -25 -6 Z"/>
      <ellipse class="pani" cy="-6" rx="23" ry="5"/>
    </g>
  </g>
}
