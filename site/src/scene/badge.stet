// The marks of a regular and a doubter, which differ in their shape as well as their color.
import ../rules/people { Standing }

// Its middle is at the origin.
pub view Badge(standing: Standing) {
  match standing {
    :stranger => {}
    :regular => <g class="regular" role="img" aria-label="Regular">
      <circle class="ground" r="19"/>
      <path class="glyph" d="M-9 0 H9 M0 -9 V9"/>
    </g>
    :doubter => <g class="doubter" role="img" aria-label="Doubter">
      <rect class="ground" x="-17" y="-18" width="34" height="38" rx="5"/>
      <path class="glyph" d="M-6 -6 a6 6 0 1 1 9 5 q-3 2 -3 4 M0 11 v.1"/>
    </g>
  }
}

// The same, beside some text.
pub view BadgeIcon(standing: Standing) {
  <svg viewBox="-24 -24 48 48" aria-hidden="true"><Badge standing={standing}/></svg>
}
