// Plays whole evenings on the real stall and on the plain one, and compares them.
import ./advice { advice_for }
import ./bill { Bill }
import ./circle { Event }
import ./evening { Evening }
import ./gear { Gear }
import ./happening { Mishap }
import ./model { Model }
import ./people { Standing }
import ./plate { Farewell }
import ./review { mishap_count }
import ./stall { Stall }

type Span = Int where 0 <= it <= 2500
type Turns = Int where 0 <= it <= 40

// Random presses seldom finish a plate, so a move may also be a run of sensible turns.
type Move = hold(Span) | put_down(Span) | wait(Span) | sensible(turns: Turns)

data Both { stall: Stall, model: Model }

fn Both.pass(edit self, time: Int) {
  @stall.advance_to(@stall.now + time)
  for _ in 0..time / 10 { @model.tick() }
}

fn Both.press_for(edit self, time: Int) {
  @stall.press()
  @model.press()
  @pass(time)
}

fn Both.make(edit self, move: Move) {
  match move {
    :hold(time) => {
      @press_for(time)
      @stall.release(time)
      @model.release()
    }
    :put_down(time) => {
      @press_for(time)
      @stall.put_down()
      @model.put_down()
    }
    :wait(time) => @pass(time)
    :sensible(turns) => for _ in 0..turns {
      @make(:hold(if advice_for(@stall) == :chewing { 50 } else { 1000 }))
      @pass(100)
    }
  }
}

fn check_bill(bill: Bill, diary: [Event]) {
  theirs = diary.filter(event => event.person == bill.person).map(event => event.what)
  expect bill.amount == 5 * theirs.count(what => what is :ate(_))
  expect bill.wasted == theirs.count(what => what == :mishap(:soggy))
  expect bill.tip == theirs.sum(what => if what is :finished(_, tip) { tip } else { 0 })
  expect bill.farewell
    == if theirs.last() is some(:finished(:leave(why), _)) { why } else { :fed_up }
}

// Repeats the moves until the evening is over, or is well past closing time.
fn play(
  evening: Evening,
  seed: Int,
  moves: [Move],
  gear: Gear = Gear {},
  standings: [Standing] = [],
) -> Stall {
  var guests = evening.guest_list(seed)
  for index, standing in standings { guests[index].standing = standing }
  var both = Both { stall: Stall(evening, guests, gear: gear), model: Model(evening, guests, gear) }
  while not both.model.is_over() and both.model.now < 180_000 {
    for move in moves {
      both.make(move)
      both.pass(50)
      expect both.stall.circle.turn == both.model.turn
      expect both.stall.round.length == both.model.round
    }

    both.pass(100)
  }

  expect both.stall.diary == both.model.diary
  expect both.stall.now == both.model.now and both.stall.is_over() == both.model.is_over()
  for bill in both.stall.circle.bills { check_bill(bill, both.model.diary) }
  both.stall
}

test "any evening goes as it does in the plain version" (
  evening: Evening,
  seed: u32,
  moves: List<Move>,
) {
  set_time_limit(120s)
  _ = play(evening, seed, moves)
}

test "so does an evening of a week, with any purchases, regulars and doubters" (
  evening: Evening,
  seed: u32,
  gear: Gear,
  standings: [Standing; 11],
  moves: List<Move>,
) {
  set_time_limit(120s)
  _ = play(evening, seed, moves, gear: gear, standings: standings)
}

test "so does a busy one, in which everything happens at least once" {
  moves = [Move.sensible(40), :sensible(30), :hold(1900), :put_down(700), :hold(0), :hold(1790)]
  stalls = [1, 2, 3].map(seed => play(:diwali, seed, moves))
  bills = stalls.flat_map(stall => stall.circle.bills)
  expect every mishap in Mishap.all { stalls.any(stall => mishap_count(stall.diary, mishap) > 0) }
  expect every farewell in Farewell.all { bills.any(bill => bill.farewell == farewell) }
  expect stalls.any(stall => stall.round.longest >= 30 and not stall.to_come.is_empty())
}

test "so does a busy one in a week, where regulars have an extra plate and doubters are let down" {
  gear = Gear { has_ladle: true, has_radio: true, has_thick_shells: true }
  moves = [Move.sensible(40), :hold(700), :hold(600), :hold(2100), :put_down(700)]
  [regulars, doubters] = [Standing.regular, :doubter].map(standing => {
    play(:tuesday, 1, moves, gear: gear, standings: List.filled(11, standing)).circle.bills
  }) else panic("there are two evenings")

  expect regulars.any(bill => bill.eaten > bill.person.kind.appetite * bill.person.kind.plate_size)
  expect doubters.any(bill => bill.farewell == :unimpressed)
}
