// What has just happened: shells in the air, splashes, remarks and people walking away. Each is
// drawn for a moment after its event, and a CSS animation moves it.
import ../rules/circle { Event, place_count }
import ../rules/happening { Happening }
import ../rules/stall { Stall, leaving_time }
import ./figure { Figure }
import ./layout { Point, head_spot, shell_spot }

type Tone = good | bad | calm
data Remark { words: Text, tone: Tone }

table remark_on(happening: Happening) -> Remark? {
  :finished(:another, _)              => Remark { words: "One more plate!", tone: :good }
  :finished(:leave(:full), _)         => Remark { words: "Bas! I'm full.", tone: :good }
  :finished(:leave(:closing_time), _) => Remark { words: "Good night!", tone: :good }
  :finished(:leave(_), _)             => Remark { words: "I've had better.", tone: :calm }
  :mishap(:soggy)                     => Remark { words: "It went soggy!", tone: :bad }
  :mishap(:burst)                     => Remark { words: "Arre, it burst!", tone: :bad }
  :mishap(:snubbed)                   => Remark { words: "Hey, my turn!", tone: :bad }
  :mishap(:walked_off)                => Remark { words: "Too slow!", tone: :bad }
  :ate(100)                           => Remark { words: "Wah!", tone: :good }
  else                                => none
}

pub view Reactions(stall: Stall) {
  live recent = stall.recent(leaving_time)

  for (index, happened) in @recent key index { <Effect happened={happened}/> }
  for place in 0..place_count {
    (index, happened) = @recent.last_where(
      ((_, it)) => it.place == place and remark_on(it.what) is not none
    ) else continue
    if remark_on(happened.what) is some(remark) {
      <Bubble key={index} remark={remark} head={head_spot(place)}/>
    }
  }
}

view Effect(happened: Event) {
  live head = head_spot(happened.place)

  if happened.what.is_departure() { <Departure happened={happened} head={@head}/> }
  match happened.what {
    :served(_) => <Toss head={@head}/>
    :mishap(:soggy) => <Splash at={Point { x: @head.x, y: @head.y + 92 }}/>
    :mishap(:burst) => <Splash at={shell_spot}/>
    :finished(_, tip) if tip > 0 => <text class="tip" x={@head.x} y={@head.y + 76}>
      "₹{tip} tip"
    </text>
    else => {}
  }
}

view Toss(head: Point) {
  <circle
    class="toss"
    cx={head.x}
    cy={head.y + 50}
    r="18"
    style.translate="{shell_spot.x - head.x}px {shell_spot.y - head.y - 50}px"
  />
}

view Splash(at: Point) {
  <g transform="translate({at.x} {at.y})">
    for drop in 0..10 {
      <g transform="rotate({drop * 36 + 10})">
        <ellipse class="drop" class.crumb={drop % 3 == 0} rx="13" ry="8"/>
      </g>
    }
  </g>
}

view Departure(happened: Event, head: Point) {
  live is_glad = happened.what is :finished(_, tip) and tip > 0

  <g transform="translate({head.x} {head.y})">
    <g class="departure" class.leftward={head.x < shell_spot.x}>
      <Figure person={happened.person} expression={if @is_glad { :glad } else { :cross }}/>
    </g>
  </g>
}

view Bubble(remark: Remark, head: Point) {
  live half = 16 + remark.words.size * 11 / 2

  // At the edges of the scene, the bubble shifts inward and its tail stays over the speaker.
  live shift = head.x.clamp(@half + 2, 798 - @half) - head.x

  <g transform="translate({head.x} {head.y - 62})">
    <g class="bubble tone-{remark.tone.name}">
      <path d="M-10 -14 L0 0 L10 -14 Z"/>
      <rect x={@shift - @half} y="-52" width={2 * @half} height="40" rx="20"/>
      <text x={@shift} y="-25">{remark.words}</text>
    </g>
  </g>
}
