import ../rules/circle { place_count }

// The rules only know that the places have numbers. Here y grows downward, so a turn to the right
// has a positive cross product.
test "each place is clockwise from the one before it, round the big shell" {
  place = each(0..place_count)
  (from, to) = (head_spot(place), head_spot((place + 1) % place_count))
  expect (from.x - shell_spot.x) * (to.y - shell_spot.y)
    > (from.y - shell_spot.y) * (to.x - shell_spot.x)
}
