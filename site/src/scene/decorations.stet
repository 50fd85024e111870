// What sets each evening apart: bunting for the market, and lamps and fireworks for Diwali.
import math { tau }
import ../rules/evening { Evening }

const lamp_count = 18

pub view Decorations(evening: Evening) {
  match evening {
    :tuesday => {}
    :friday => <Bunting/>
    :diwali => <Lamps/>
  }
}

view Bunting() {
  for index in -30..54 {
    along = F64(index.floor_mod(12)) / 12.0
    <path
      class="flag tint-{index.floor_mod(4)}"
      d="M{index * 34} {(96.0 + 130.0 * along * (1.0 - along)).round()} h28 l-14 26 Z"
    />
  }
}

view Lamps() {
  for index in 0..lamp_count {
    angle = (F64(index) + 0.5) * tau / F64(lamp_count)
    <g transform="translate({(400.0 + 372.0 * angle.sin()).round()} {(562.0 + 290.0 * angle.cos()).round()})">
      <circle class="lamp-glow" cy="-8" r="22"/>
      <path class="flame" d="M0 -22 Q9 -6 0 -2 Q-9 -6 0 -22 Z"/>
      <path class="lamp" d="M-15 -2 H15 Q11 10 0 10 Q-11 10 -15 -2 Z"/>
    </g>
  }
}

pub view Fireworks() {
  for index, (x, y) in [(-170, 0), (720, 84), (70, 76), (980, -10)] key index {
    <g transform="translate({x} {y})">
      <g class="firework tint-{index}" style.animation-delay="{index * 1300}ms">
        <circle r="58"/>
        <circle r="42"/>
        <circle r="24"/>
      </g>
    </g>
  }
}
