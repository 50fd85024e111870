import ./evening { Guest }
import ./people { Person, Standing }
import ./stall { hold, pass }

fn alone(person: Person, gear: Gear = Gear {}) -> Stall {
  var stall = Stall(:tuesday, [Guest { person, arrives_at: 0, favorite: 0 }], gear: gear)
  pass(edit stall, 10)
  stall
}

test "the advice follows a shell as it fills, and then the person as they chew" {
  expect advice_for(Stall(:tuesday, [])) == :nobody
  var stall = alone(:meena)
  expect advice_for(stall) == :ready
  stall.press()
  pass(edit stall, 950)
  expect advice_for(stall) == :too_thin
  pass(edit stall, 10)
  expect advice_for(stall) == :good
  pass(edit stall, 240)
  expect advice_for(stall) == :about_to_burst
  stall.release(1200)
  expect advice_for(stall) == :chewing
  pass(edit stall, 100)
  expect advice_for(stall) == :chewing
  stall.press()
  pass(edit stall, 600)
  expect advice_for(stall) == :would_spoil
  stall.put_down()
  pass(edit stall, 4800)
  expect advice_for(stall) == :nearly_ready
}

test "the advice is to keep pouring for longer for a doubter" {
  (standing, enough) =
    each((Standing.stranger, 780), (Standing.regular, 780), (Standing.doubter, 900))
  var stall = Stall(:tuesday, [Guest { person: :kavya, arrives_at: 0, favorite: 0, standing }])
  stall.press()
  pass(edit stall, enough - 10)
  expect advice_for(stall) == :too_thin
  pass(edit stall, 10)
  expect advice_for(stall) == :good
}

type Gap = Int where 0 <= it <= 3000
type Hold = Int where 200 <= it < 2300

test "the forecast is right about every shell, whatever is already in the bowl" (
  person: Person,
  gear: Gear,
  presses: List<(Gap, Hold)>,
) {
  var stall = alone(person, gear: gear)
  var forecast_losses = 0
  for (gap, length) in presses {
    pass(edit stall, gap)
    stall.press()
    pass(edit stall, length)
    if stall.in_hand() is some(shell) and stall.circle.places[0] is some(customer) {
      if would_go_soggy(customer, shell, stall.now) { forecast_losses += 1 }
    }

    stall.release(length)
  }

  pass(edit stall, 30_000)
  expect stall.diary.count(event => event.what == :mishap(:soggy)) == forecast_losses
}

fn losses_to_come(take stall: Stall) -> Int {
  pass(edit stall, 30_000)
  stall.diary.count(event => event.what == :mishap(:soggy))
}

test "the advice is to wait just when a brimming shell, started now, would go soggy" (
  person: Person,
  gear: Gear,
  presses: List<(Gap, Hold)>,
) {
  var stall = alone(person, gear: gear)
  for (gap, length) in presses {
    pass(edit stall, gap)
    var brimming = copy stall
    hold(edit brimming, if gear.has_ladle { 900 } else { 1200 })
    expect (advice_for(stall) == :chewing) == (losses_to_come(brimming) > losses_to_come(stall))
    hold(edit stall, length)
  }
}

test "a shell that's about to be bitten holds up the next one" {
  var stall = alone(:kavya)
  hold(edit stall, 1200)
  pass(edit stall, 1500)
  hold(edit stall, 1100)

  // She swallows in 0.4 seconds, and then takes almost 3 over the one in her bowl.
  expect advice_for(stall) == :chewing
}
