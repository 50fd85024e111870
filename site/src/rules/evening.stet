// The three evenings that can be played, and who turns up when.
import random
import ./circle { Place, place_count }
import ./people { Kind, Person, Standing }

// The stall is open from seven until nine, and a minute of that passes in a second.
pub const closing_time = 120_000
const minute = 1000

pub fn is_open_at(now: Int) -> Bool { now < closing_time }

const first_arrivals = [0, 1500, 4000]
const rush_start = 10_000.0
const rush_end = 112_000.0

// `circle_size` is the most people who stand in the circle at once. The rest wait in line.
pub table Evening | title: Str      | guests: Int | circle_size: Int {
  tuesday         | "Quiet Tuesday" | 11          | 4
  friday          | "Friday Market" | 15          | 5
  diwali          | "Diwali Night"  | 20          | 6
}

pub data Guest { person: Person, arrives_at: Int, favorite: Place, standing: Standing = :stranger }

// Everyone who'll come, in order. The same seed gives the same evening.
pub fn Evening.guest_list(self, seed: i128) -> List<Guest> {
  var rng = random.new(seed)
  people = mixed_crowd(edit rng)
  var guests = List<Guest>()
  for index, person in people[..@guests] {
    arrives_at = first_arrivals.get(index) else rush_time(
      (F64(index - first_arrivals.size) + rng.float()) / F64(@guests - first_arrivals.size)
    )
    guests.push(Guest { person, arrives_at, favorite: rng.below(place_count) })
  }

  guests
}

// Each six in a row have one of every kind, so slow eaters always share the circle with quick ones.
fn mixed_crowd(edit rng: random.Rng) -> List<Person> {
  var left = rng.sample(Person.all, Person.all.size)
  var crowd = List<Person>()
  while not left.is_empty() {
    for kind in rng.sample(Kind.all, Kind.all.size) {
      if left.find_where(person => person.kind == kind) is some(at) { crowd.push(left.remove(at)) }
    }
  }

  crowd
}

// When this share of the rush has arrived. People come fastest in the middle of the evening.
fn rush_time(share: F64) -> Int {
  offset = share - 0.5
  eased = 0.5 + 0.7 * offset + 1.2 * offset * offset * offset
  (rush_start + eased * (rush_end - rush_start)).to_int_clamped(0, closing_time)
}

pub fn clock_text(now: Int) -> Text {
  minutes = now / minute
  "{7 + minutes / 60}:{(minutes % 60).zero_pad(2)} pm"
}

// The time at which the clock's present minute began. What's drawn from this changes once a second,
// along with the clock, so the browser needn't repaint it at every frame.
pub fn minute_start(now: Int) -> Int { now / minute * minute }
