expect poured(1000, 1000, Gear {}) == Shell { fill: 0, filled_at: 1000 }
expect poured(1000, 1600, Gear {}) == Shell { fill: 50, filled_at: 1600 }
expect poured(1000, 2500, Gear {}) == Shell { fill: 100, filled_at: 2200 }

expect swallow_time(50, 100) == 2600
expect swallow_time(100, 180) == 7200

test "a brimming shell lasts 0.6 seconds, and a half-full one 2.6" {
  brimming = Shell { fill: 100, filled_at: 1000 }
  expect brimming.is_crisp(1599) and not brimming.is_crisp(1600)

  half = Shell { fill: 50, filled_at: 1000 }
  expect half.is_crisp(3599) and not half.is_crisp(3600)
  expect [1000, 2300, 9000].map(now => half.sogginess(now)) == [0, 50, 100]
}

test "a thick shell that's half full lasts 3.1 seconds, and sags over all of them" {
  half = Shell { fill: 50, filled_at: 1000, is_thick: true }
  expect half.is_crisp(4099) and not half.is_crisp(4100)
  expect [1000, 2550, 4100].map(now => half.sogginess(now)) == [0, 50, 100]
}
