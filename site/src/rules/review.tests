import ./happening { Happening }

fn diary_of(happenings: [Happening]) -> List<Event> {
  List.filled_by(happenings.size, at => Event { at, place: 0, person: :zoya, what: happenings[at] })
}

expect commonest_mishap(diary_of([:ate(50), :skipped])) is none
expect commonest_mishap(diary_of([:mishap(:soggy), :mishap(:burst), :mishap(:burst)])) == :burst

test "the history has a point only where the round changed" {
  diary = diary_of([:mishap(:burst), :ate(50), :skipped, :ate(50), :mishap(:soggy), :ate(50)])
  expect round_history(diary).map(it => (it.at, it.length)) == [(1, 1), (3, 2), (4, 0), (5, 1)]
}
