// The lights over the stall. One comes on for each shell of the round, until tips are at their top.
import ../rules/round { step, top_rate }

const bulb_count = step * (top_rate - 1)
const swag_width = 260

// The wire hangs in one swag for each rise in the tips.
fn bulb_spot(index: Int) -> Text {
  along = (F64(index % step) + 0.5) / F64(step)
  x = 10.0 + F64(swag_width) * (F64(index / step) + along)
  "translate({x.to_fixed(1)} {(8.0 + 120.0 * along * (1.0 - along)).to_fixed(1)})"
}

pub view Garland(round_length: Int) {
  <g class="garland">
    for swag in -6..9 {
      <path class="wire" d="M{10 + swag * swag_width} 8 q130 60 {swag_width} 0"/>
    }
    for index in 0..bulb_count {
      <g
        class="bulb tint-{index % 4}"
        class.lit={index < round_length}
        transform={bulb_spot(index)}
      >
        <circle class="glow" cy="10" r="16"/>
        <ellipse class="glass" cy="10" rx="6.5" ry="9"/>
      </g>
    }
  </g>
}
