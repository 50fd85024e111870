// Where things are in the scene, which is 800 units wide and 840 high.
import ../rules/circle { Place }

pub data Point { x: Int, y: Int }

// The middle of the big shell on the counter.
pub const shell_spot = Point { x: 400, y: 440 }

const heads = [(258, 178), (542, 178), (708, 408), (562, 652), (238, 652), (92, 408)]

// The middle of the head of whoever stands at this place.
pub fn head_spot(place: Place) -> Point {
  (x, y) = heads[place]
  Point { x, y }
}
