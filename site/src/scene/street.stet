// The street behind the stall. It runs far past the scene's edges, so that it fills any window.
import random
import ../rules/evening { closing_time }

const horizon = 236

data House { x: Int, width: Int, height: Int, has_dome: Bool }

const far_houses = row_of_houses(4, 130)
const near_houses = row_of_houses(9, 80)

fn row_of_houses(seed: Int, least_height: Int) -> List<House> {
  var rng = random.new(seed), houses = List<House>(), x = -1400
  while x < 2200 {
    width = rng.between(84, 150)
    height = least_height + rng.below(70)
    houses.push(House { x, width, height, has_dome: rng.chance(0.25) })
    x += width + rng.below(10)
  }

  houses
}

fn outline(house: House) -> Text {
  top = horizon - house.height
  walls = "M{house.x} {horizon} V{top} h{house.width} V{horizon} Z"
  if not house.has_dome { return walls }
  "{walls} M{house.x + house.width / 2 - 26} {top} c-14 -30 20 -36 26 -52 c6 16 40 22 26 52 Z"
}

fn windows(house: House) -> Text {
  var path = ""
  for y in horizon - house.height + 34..horizon - 16 by 38 {
    for x in house.x + 14..house.x + house.width - 20 by 28 {
      if (x * 7 + y * 3).floor_mod(5) < 3 { path.add("M{x} {y} v-12 a6 6 0 0 1 12 0 v12 Z") }
    }
  }

  path
}

const far_skyline = far_houses.map(outline).join(" ")
const near_skyline = near_houses.map(outline).join(" ")
const lit_windows = near_houses.map(windows).join(" ")
const stars = scattered_stars()

fn scattered_stars() -> Text {
  var rng = random.new(2)
  List.filled_by(170, _ => "M{rng.between(-1400, 2200)} {rng.between(-620, 60)} h.1").join(" ")
}

// The sun has just set at opening time, and it's dark by closing time.
pub view Street(now: Int) {
  live dusk = min(F64(now) / F64(closing_time) * 1.3, 1.0)

  <linearGradient id="sunset" gradientUnits="userSpaceOnUse" x2="0" y1="-260" y2="200">
    <stop stop-color="#3b2a78"/>
    <stop offset="0.5" stop-color="#b8467e"/>
    <stop offset="0.85" stop-color="#ff9352"/>
    <stop offset="1" stop-color="#ffc46b"/>
  </linearGradient>
  <radialGradient id="lamplight" gradientUnits="userSpaceOnUse" cx="400" cy="520" r="760">
    <stop stop-color="#b96b48"/>
    <stop offset="0.5" stop-color="#6c3a4f"/>
    <stop offset="1" stop-color="#33193f"/>
  </radialGradient>
  <rect x="-3000" y="-2000" width="6800" height="2240" fill="url(#sunset)"/>
  <g opacity={@dusk}>
    <rect class="night" x="-3000" y="-2000" width="6800" height="2240"/>
    <path class="stars" d={stars}/>
  </g>
  <path class="far" d={far_skyline}/>
  <path class="near" d={near_skyline}/>
  <path class="windows" d={lit_windows} opacity={0.2 + 0.6 * @dusk}/>
  <rect x="-3000" y={horizon} width="6800" height="2600" fill="url(#lamplight)"/>
  <rect class="curb" x="-3000" y={horizon} width="6800" height="12"/>
  <Rangoli/>
}

// The chalk circle that people stand on. Its arrows show which way the turn goes.
view Rangoli() {
  <g class="rangoli">
    <ellipse cx="400" cy="560" rx="316" ry="268"/>
    <ellipse class="beads" cx="400" cy="560" rx="296" ry="250"/>
    for (x, y, angle) in [(400, 292, 0), (400, 828, 180), (672, 696, 126), (128, 696, 234)]
        key angle {
      <path
        d="M-16 -10 L-4 0 L-16 10 M2 -10 L14 0 L2 10"
        transform="translate({x} {y}) rotate({angle})"
      />
    }
  </g>
}
