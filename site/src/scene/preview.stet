// What's shown behind the menu and the shop.
import ../rules/evening { Guest }
import ../rules/people { Person }
import ../rules/stall { Stall }
import ../rules/week { Week }

const eaters = [Person.meena, :bheem, :zoya, :pinky, :imran, :gurdeep]

// This moment is played out by the real rules.
pub fn preview() -> Stall {
  guests = eaters.map(person => Guest { person, arrives_at: 0, favorite: 0 })
  var stall = Stall(:diwali, guests)
  for turn in 0..14 {
    stall.advance_to(stall.now + 60)
    is_skipped = stall.circle.places[stall.circle.turn]?.person == :gurdeep and turn > 6
    length = if is_skipped { 0 } else { 1000 }
    stall.press()
    stall.advance_to(stall.now + length)
    stall.release(length)
  }

  stall.advance_to(stall.now + 60)
  stall.press()
  stall.advance_to(stall.now + 860)
  stall
}

// The stall behind the shop, before anybody has come.
pub fn unopened(week: Week) -> Stall { Stall(week.day().like, [], gear: week.gear) }

test "the circle is full, and its round is unbroken" {
  stall = preview()
  expect stall.circle.places.all(guest => guest is not none)
  expect stall.round.length == stall.round.longest and stall.round.length >= 10
}
