// A person, drawn with the middle of their head at the origin and their feet at y = 140.
import ../rules/people { Kind, Person }
import ./face { Expression, Face }
import ./looks { Hair, Look, look_of }

pub view Figure(person: Person, expression: Expression) {
  live look = look_of(person)

  <g class="figure kind-{person.kind.name}" style.color={@look.cloth}>
    <Body kind={person.kind} look={@look}/>
    <g class="head" class.bobbing={expression == :chewing}>
      <HairBehind hair={@look.hair}/>
      <g fill={@look.skin.color}>
        <circle cx="-40" cy="6" r="7"/>
        <circle cx="40" cy="6" r="7"/>
        <circle r="40"/>
      </g>
      <Face expression={expression} look={@look} is_old={person.kind == :grandfather}/>
      <HairInFront hair={@look.hair}/>
    </g>
  </g>
}

table half_width(kind: Kind) -> Int {
  :child    => 30
  :wrestler => 52
  :auntie   => 44
  else      => 38
}

view Body(kind: Kind, look: Look) {
  live half = half_width(kind)

  <path class="legs" d="M-14 116 V138 M14 116 V138"/>
  <path class="torso" d="M-{@half} 124 V72 Q-{@half} 38 0 38 Q{@half} 38 {@half} 72 V124 Z"/>
  <Outfit kind={kind}/>
  <path
    class="arms"
    stroke={look.skin.color}
    d="M-{@half} 72 Q-{@half + 12} 102 -28 106 M{@half} 72 Q{@half + 12} 102 28 106"
  />
}

view Outfit(kind: Kind) {
  match kind {
    :child => <path class="stripes" d="M-25 60 H25 M-29 76 H29"/>
    :student => <path class="straps" d="M-22 46 Q-27 80 -24 110 M22 46 Q27 80 24 110"/>
    :commuter => <path class="tie" d="M-7 43 H7 L4 53 L9 80 L0 90 L-9 80 L-4 53 Z"/>
    :auntie => <path class="sash" d="M18 40 L38 52 L-18 123 H-43 V116 Z"/>
    :grandfather => {
      <path class="kurta" d="M-16 41 H16 V124 H-16 Z"/>
      <path class="cane" d="M50 96 q2 -14 12 -10 q5 3 5 12 V140"/>
    }
    :wrestler => {
      <path class="ribbon" d="M-18 43 L0 70 L18 43"/>
      <circle class="medal" cy="73" r="10"/>
    }
  }
}

view HairBehind(hair: Hair) {
  match hair {
    :bob => <path class="hair" d="M-48 34 V0 A48 48 0 0 1 48 0 V34 Q0 46 -48 34 Z"/>
    :pigtails => <path class="plait" d="M-36 -20 Q-56 -10 -48 20 M36 -20 Q56 -10 48 20"/>
    :braid => <path class="plait" d="M32 10 Q46 36 34 64"/>
    :bun => {
      <circle class="jasmine" cy="-40" r="19"/>
      <circle class="hair" cy="-40" r="16"/>
    }
    :scarf => <path class="cloth" d="M-50 6 A50 54 0 0 1 50 6 Q48 56 0 58 Q-48 56 -50 6 Z"/>
    else => {}
  }
}

const cropped = "M-41 2 A41 44 0 1 1 41 2 L34 -16 Q0 -30 -34 -16 Z"
const parted = "M-42 4 A42 45 0 1 1 42 4 Q30 -14 0 -27 Q-30 -14 -42 4 Z"

view HairInFront(hair: Hair) {
  match hair {
    :short => <path class="hair" d={cropped}/>
    :tuft => <path class="hair" d="{cropped} M-10 -42 L-12 -55 L0 -47 L8 -57 L12 -42 Z"/>
    :quiff => <path class="hair" d="{cropped} M-32 -26 Q-30 -58 34 -50 Q44 -26 -32 -26 Z"/>
    :bob | :pigtails | :braid | :bun => <path class="hair" d={parted}/>
    :scarf => <path class="cloth" d={parted}/>
    :bald => <path class="fringe" d="M-40 -2 Q-41 -16 -33 -24 M40 -2 Q41 -16 33 -24"/>
    :cap => <path class="cap" d="M-38 -18 L-33 -40 L0 -52 L33 -40 L38 -18 Q0 -28 -38 -18 Z"/>
    :turban => {
      <path class="cloth" d="M-44 6 Q-54 -42 0 -56 Q54 -42 44 6 Q26 -18 0 -27 Q-26 -18 -44 6 Z"/>
      <path class="folds" d="M0 -27 Q16 -40 28 -42 M-40 -16 Q-20 -40 12 -51"/>
    }
  }
}
