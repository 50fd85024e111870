import ./customer { stranger }

pub fn bill_for(person: Person, farewell: Farewell) -> Bill { Bill.of(stranger(person), farewell) }

// Week 1, after these evenings' takings, none of which earned a star.
pub fn week_after(takings: [u32], number: Int = 1) -> Week {
  var week = Week("test", number)
  for amount in takings { go_on(edit week, amount, []) }
  week
}

pub fn go_on(edit week: Week, takings: u32, bills: [Bill]) {
  earnings = Earnings { takings, stars: 0 }
  if week.day() == :diwali or week.box + takings < week.day().rent { panic("the week has ended") }
  week.move_on(earnings, bills)
}

test "week N brings crowds N to N + 4, each like its single evening" {
  number = each(1, -2, Int.max_value(), Int.min_value())
  (index, like, rent) = each(
    (0, Evening.tuesday, 300),
    (1, Evening.tuesday, 450),
    (2, Evening.friday, 600),
    (3, Evening.friday, 750),
    (4, Evening.diwali, 900),
  )
  week = week_after(List.filled(index, 800), number: number)
  expect week.day().rent == rent
  expect week.open_stall() == Stall(like, like.guest_list(i128(number) + index))
}

test "each thing can be bought once, if the box covers it" {
  expect Item.all.all(item => not week_after([]).can_buy(item))
  var week = week_after([712])
  for (item, box) in [(Item.ladle, 112), (:radio, 112), (:ladle, 112), (:thick_shells, 12)] {
    week.buy(item)
    expect week.box == box
  }

  expect week.open_stall().gear == Gear { has_ladle: true, has_thick_shells: true }
  expect week_after([450]).can_buy(:radio) and not week_after([449]).can_buy(:radio)
}

test "Usha is first on Wednesday of week 1, and waits 11 seconds, or 12.5 with the radio" {
  (has_radio, leaves_at) = each((false, 11_000), (true, 12_500))
  var week = week_after([500])
  if has_radio { week.buy(:radio) }
  var stall = week.open_stall()
  stall.advance_to(20_000)
  expect stall.diary[0].person == :usha
  expect stall.diary.filter(it => it.person == :usha).map(it => (it.at, it.what))
    == [(0, :arrived), (leaves_at, :mishap(:walked_off))]
}

// The mark that Kavya needs tonight and how many plates she has room for, if she's coming.
fn kavya_tonight(week: Week) -> (Int, Int)? {
  guest = try week.guest_list().first_where(guest => guest.person == :kavya)
  (guest.person.kind.standard_as(guest.standing), guest.person.kind.appetite_as(guest.standing))
}

test "Kavya comes back as her latest bill left her, and it doesn't build up" {
  (on_thursday, on_friday) = each(
    (Farewell.fed_up, (75, 2)),
    (Farewell.unimpressed, (75, 2)),
    (Farewell.full, (65, 3)),
    (Farewell.closing_time, (65, 3)),
  )
  var week = week_after([])
  expect kavya_tonight(week) == (65, 2)
  go_on(edit week, 800, [bill_for(:kavya, :fed_up)])
  expect kavya_tonight(week) is none
  go_on(edit week, 800, [bill_for(:usha, :full)])
  expect kavya_tonight(week) == (75, 2)
  go_on(edit week, 800, [bill_for(:kavya, on_thursday)])
  expect kavya_tonight(week) == on_friday
  go_on(edit week, 800, [bill_for(:kavya, on_thursday), bill_for(:usha, :full)])
  expect week.standing_of(:kavya) == standing_after(on_thursday)
  expect week.people_who_are(:regular).has(:usha)
  expect kavya_tonight(Week("another", 1)) == (65, 2)
}

test "a week reads back as it was saved" {
  var week = week_after([712], number: each(1, Int.max_value(), Int.min_value()))
  week.buy(:ladle)
  if each(false, true) { week.use_second_try() }
  go_on(edit week, 500, [bill_for(:kavya, :full), bill_for(:golu, :fed_up)])
  expect json.try_decode<Week>(json.encode(week)) == week
}

// Thursday of week 1, with ₹812 and the ladle, as it was saved before there were second tries.
pub const old_save = `{"id":"old","number":1,"box":812,`
  + `"gear":{"has_ladle":true,"has_radio":false,"has_thick_shells":false},`
  + `"closed":[{"takings":712,"stars":0},{"takings":1000,"stars":3}],`
  + `"standings":[["kavya","regular"]]}`

test "a week that was saved before there were second tries has one" {
  week = json.try_decode<Week>(old_save) else panic("it can be read")
  expect (week.day(), week.box, week.gear) == (:thursday, 812, Gear { has_ladle: true })
  expect week.standing_of(:kavya) == :regular and not week.has_used_second_try
}

test "a damaged save can't be read" {
  var week = week_after([])
  go_on(edit week, 712, [bill_for(:kavya, :full)])
  saved = json.encode(week)
  expect json.try_decode<Week>(saved) == week
  (from, to) = each(
    (`"box":412`, `"box":413`),
    (`"box":412,`, ""),
    (`"has_ladle":false`, `"has_ladle":true`),
    (
      `"box":412,"gear":{"has_ladle":false,"has_radio":false`,
      `"box":-38,"gear":{"has_ladle":true,"has_radio":true`,
    ),
    (`"takings":712`, `"takings":9223372036854775807`),
    (`"takings":712,"stars":0`, `"takings":512,"stars":4`),
    (`"stars":0}`, `"stars":0}` + `,{"takings":450,"stars":0}`.repeat(4)),
    ("kavya", "nobody"),
    (`]],"has_used_second_try":false}`, ""),
    (`"has_used_second_try":false`, `"has_used_second_try":"soggy"`),
  )
  expect saved.contains(from) and json.try_decode<Week>(saved.replace(from, to)) is none
}
