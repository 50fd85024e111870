// The stall itself: a round stand in red cloth, with a pot of pani and a heap of shells.
import ../rules/bill { shell_price }
import ../rules/gear { Gear }

pub view Counter(gear: Gear) {
  <g transform="translate(400 500)">
    <ellipse class="shadow" cy="132" rx="130" ry="32"/>
    <path
      class="cane"
      d="M-56 80 L56 134 M56 80 L-56 134 M-20 80 L20 142 M20 80 L-20 142 M-74 130 Q0 156 74 130"
    />
    <path class="skirt" d="M-196 0 V44 A196 62 0 0 0 196 44 V0 Z"/>
    <path class="hem" d="M-196 44 A196 62 0 0 0 196 44"/>
    <path id="counter-sign" fill="none" d="M-196 33 A196 62 0 0 0 196 33"/>
    <text class="sign">
      <textPath href="#counter-sign" startOffset="50%">"PANI PURI · ₹{shell_price}"</textPath>
    </text>
    <ellipse class="top" rx="196" ry="62"/>
    <ellipse class="tray" cy="12" rx="72" ry="22"/>
    <path class="marigolds" d="M-196 2 A196 62 0 0 0 196 2"/>
    <Pot/>
    <Heap is_thick={gear.has_thick_shells}/>
    if gear.has_radio { <Radio/> }
  </g>
}

view Pot() {
  <g transform="translate(-132 -26)">
    <circle class="clay" r="44"/>
    <path class="clay" d="M-22 -32 L-28 -54 H28 L22 -32 Z"/>
    <ellipse class="pani" cy="-54" rx="28" ry="8"/>
    <path class="paint" d="M-40 -8 l10 12 l10 -9 l10 12 l10 -10 l10 10 l10 -12 l10 9 l10 -12"/>
    <path class="mint" d="M-20 -55 q-20 -6 -20 -24 q20 2 20 24 q-4 -20 10 -28 q8 16 -10 28"/>
  </g>
}

view Heap(is_thick: Bool) {
  <g class.thick={is_thick} transform="translate(134 -6)">
    for row in 0..4 {
      for index in 0..4 - row {
        <g transform="translate({index * 24 + row * 12 - 36} {-row * 19})">
          <circle class="puri" r="14"/>
          <path class="glint" d="M-8 -3 q1 -5 6 -6"/>
        </g>
      }
    }
    <path class="basket" d="M-54 2 Q0 16 54 2 L44 22 Q0 34 -44 22 Z"/>
    if is_thick { <text class="label" y="25">"THICK"</text> }
  </g>
}

view Radio() {
  <g class="radio" transform="translate(-116 16) rotate(6)">
    <path class="aerial" d="M-28 -22 L-62 -52"/>
    <rect class="case" x="-38" y="-23" width="76" height="46" rx="9"/>
    <circle class="speaker" cx="-15" r="15"/>
    <path class="grille" d="M-25 -7 h20 M-28 0 h26 M-25 7 h20 M8 -10 h22"/>
    <path class="knobs" d="M12 9 h.1 M26 9 h.1"/>
  </g>
}
