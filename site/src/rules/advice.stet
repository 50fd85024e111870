// What the page tells the player about the person whose turn it is.
import ./customer { Customer }
import ./gear { Gear }
import ./shell { Shell, pour_time, poured, swallow_time }
import ./stall { Stall, tick }

// Whether this shell, if it were served now, would collapse before they got to it.
pub fn would_go_soggy(customer: Customer, shell: Shell, now: Int) -> Bool {
  var next_bite = max(next_tick(customer.free_at), now + tick)
  for ahead in customer.bowl {
    if ahead.is_crisp(next_bite) {
      next_bite = next_tick(next_bite + swallow_time(ahead.fill, customer.kind().slowness))
    }
  }

  not shell.is_crisp(next_bite)
}

fn next_tick(time: Int) -> Int { time.ceil_div(tick) * tick }

pub type Advice =
  | nobody
  | ready
  | nearly_ready
  | chewing
  | too_thin
  | good
  | would_spoil
  | about_to_burst

pub fn advice_for(stall: Stall) -> Advice {
  if not stall.circle.has_taker() { return :nobody }
  customer = stall.circle.places[stall.circle.turn] else panic("the turn is with a customer")
  shell = stall.in_hand() else return before_pouring(customer, stall.now, stall.gear)
  if would_go_soggy(customer, shell, stall.now) { return :would_spoil }
  if shell.fill == 100 { return :about_to_burst }
  if shell.fill < customer.standard() { :too_thin } else { :good }
}

// It's time to start once even a brimming shell would last.
fn before_pouring(customer: Customer, now: Int, gear: Gear) -> Advice {
  if not customer.is_chewing(now) and customer.bowl.is_empty() { return :ready }

  // The forecast starts from now, since what's in the bowl may be eaten while this one is poured.
  if would_go_soggy(customer, poured(now, now + pour_time(gear), gear), now) {
    :chewing
  } else {
    :nearly_ready
  }
}
