expect [0, 59_999, 65_000, closing_time].map(clock_text)
  == ["7:00 pm", "7:59 pm", "8:05 pm", "9:00 pm"]

expect [0, 999, 1000, 65_432].map(minute_start) == [0, 0, 1000, 65_000]

test "different people come one after another, all before closing time" (
  evening: Evening,
  seed: u32,
) {
  guests = evening.guest_list(seed)
  times = guests.map(guest => guest.arrives_at)
  expect Set.of(guests.map(guest => guest.person)).size == evening.guests
  expect times == times.sorted() and times[0] == 0 and times.all(time => time < closing_time)
}

test "the middle of the evening is busier than its end" (seed: u32) {
  times = Evening.diwali.guest_list(seed).map(guest => guest.arrives_at)
  expect times.count(time => 40_000 <= time < 80_000) > times.count(time => time >= 80_000)
}

test "each six in a row have one of every kind" (seed: u32) {
  kinds = Evening.diwali.guest_list(seed).map(guest => guest.person.kind)
  for six in kinds.chunks(6) { expect Set.of(six).size == six.size }
}
