// A plain version of a whole evening, with its own arithmetic. It shares only the tables of people
// and evenings with the real one, and the words that the diary is written in.
import ./circle { Event, Place }
import ./evening { Evening, Guest }
import ./gear { Gear }
import ./happening { Happening }
import ./people { Person, Standing }

data Waiting { fill: Int, collapses_at: Int }

data Eater {
  person: Person,
  standing: Standing,
  free_at: Int,
  gives_up_at: Int,
  bowl: List<Waiting> = [],
  fills: List<Int> = [],
  mishaps: Int = 0,
  plates: Int = 1,
}

pub data Model {
  evening: Evening,
  gear: Gear,
  line: List<Guest>,
  now: Int = 0,
  eaters: Map<Int, Eater> = Map(),
  turn: Place = 0,
  pressed_at: Int? = none,
  round: Int = 0,
  last_left_at: Int? = none,
  diary: List<Event> = [],
}

pub fn Model.new(evening: Evening, guests: List<Guest>, gear: Gear) -> Model {
  var model = Model { evening, gear, line: guests }
  model.admit()
  model
}

pub fn Model.is_over(self) -> Bool { @now >= 120_000 and @eaters.size == 0 }

fn Model.time_to_brim(self) -> Int {
  if @gear.has_ladle { 900 } else { 1200 }
}

fn Model.extra_crispness(self) -> Int {
  if @gear.has_thick_shells { 500 } else { 0 }
}

fn Model.patience(self, person: Person) -> Int {
  person.kind.patience + (if @gear.has_radio { 1500 } else { 0 })
}

pub fn Model.press(edit self) {
  if @pressed_at is none and @is_owed(@turn) { @pressed_at = @now }
}

pub fn Model.put_down(edit self) {
  since = @pressed_at else return
  @pressed_at = none
  for _, edit eater in @eaters { eater.gives_up_at += @now - since }
  @eaters[@turn].gives_up_at = max(@eaters[@turn].gives_up_at, @now + 1000)
}

pub fn Model.release(edit self) {
  since = @pressed_at else return
  @pressed_at = none
  held = @now - since
  if held >= 200 {
    fill = min(100 * held / @time_to_brim(), 100)
    collapses_at = min(@now, since + @time_to_brim()) + 4600 - 40 * fill + @extra_crispness()
    @eaters[@turn].bowl.push(Waiting { fill, collapses_at })
    @write(@turn, :served(fill))
  } else if @eaters[@turn].bowl.is_empty() and @now - @eaters[@turn].free_at >= 500 {
    @eaters[@turn].mishaps += 1
    @write(@turn, :mishap(:snubbed))
  } else {
    @write(@turn, :skipped)
  }

  @find_turn(1)
}

pub fn Model.tick(edit self) {
  if @is_over() { return }
  @now += 10
  if @pressed_at == @now - @time_to_brim() - 600 - @extra_crispness() {
    @pressed_at = none
    @write(@turn, :mishap(:burst))
  }

  tip_rate = min(@round / 10, 3) + 1
  for place in 0..6 {
    if @eaters.has(place) { @attend(place, tip_rate) }
  }

  @find_turn(0)
  @admit()
}

fn Model.attend(edit self, place: Place, tip_rate: Int) {
  while @eaters[place].bowl.find_where(shell => shell.collapses_at <= @now) is some(at) {
    _ = @eaters[place].bowl.remove(at)
    @eaters[place].mishaps += 1
    @write(place, :mishap(:soggy))
  }

  if @now < @eaters[place].free_at { return }
  kind = @eaters[place].person.kind
  patience = @patience(@eaters[place].person)
  if not @eaters[place].bowl.is_empty() {
    edit eater = @eaters[place]
    fill = eater.bowl.remove(0).fill
    eater.fills.push(fill)
    eater.free_at = @now + (1200 + 28 * fill) * kind.slowness / 100
    eater.gives_up_at = eater.free_at + patience
    @write(place, :ate(fill))
  } else if @eaters[place].fills.size == kind.plate_size {
    @judge_plate(place, tip_rate)
  } else if @now >= @eaters[place].gives_up_at and (@pressed_at is none or place != @turn) {
    @leave(place, :mishap(:walked_off))
  }
}

fn Model.judge_plate(edit self, place: Place, tip_rate: Int) {
  edit eater = @eaters[place]
  kind = eater.person.kind
  mark = eater.fills.sum() / eater.fills.size - 15 * eater.mishaps
  tip = (mark / 10 - 4) * tip_rate + (if eater.standing == :regular { 5 } else { 0 })
  if mark < kind.standard + (if eater.standing == :doubter { 10 } else { 0 }) {
    @leave(place, :finished(:leave(:unimpressed), 0))
  } else if eater.plates == kind.appetite + (if eater.standing == :regular { 1 } else { 0 }) {
    @leave(place, :finished(:leave(:full), tip))
  } else if @now >= 120_000 {
    @leave(place, :finished(:leave(:closing_time), tip))
  } else {
    eater.plates += 1
    eater.fills.clear()
    eater.mishaps = 0
    eater.gives_up_at += 5000
    @write(place, :finished(:another, tip))
  }
}

fn Model.leave(edit self, place: Place, why: Happening) {
  @write(place, why)
  _ = @eaters.swap_remove(place)
  @last_left_at = @now
}

fn Model.admit(edit self) {
  if @line.is_empty() or @line[0].arrives_at > @now or @now >= 120_000 { return }
  if @eaters.size == @evening.circle_size { return }
  if @last_left_at is some(time) and @now - time < 1400 { return }
  guest = @line.remove(0)
  var place = guest.favorite
  while @eaters.has(place) { place = (place + 1) % 6 }
  gives_up_at = @now + @patience(guest.person) + 5000
  @eaters[place] = Eater {
    person: guest.person,
    standing: guest.standing,
    free_at: @now,
    gives_up_at,
  }

  @write(place, :arrived)
  @find_turn(0)
}

fn Model.is_owed(self, place: Int) -> Bool {
  eater = @eaters.get(place) else return false
  eater.fills.size + eater.bowl.size < eater.person.kind.plate_size
}

// Gives the turn to the first who's owed a shell, starting `ahead` places clockwise.
fn Model.find_turn(edit self, ahead: Int) {
  places = List.filled_by(6, step => (@turn + ahead + step) % 6)
  if places.first_where(place => @is_owed(place)) is some(place) { @turn = place }
}

fn Model.write(edit self, place: Place, what: Happening) {
  @diary.push(Event { at: @now, place, person: @eaters[place].person, what })
  if what is :ate(_) { @round += 1 }
  if what is :mishap(_) { @round = 0 }
}
