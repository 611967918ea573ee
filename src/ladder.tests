test "each measure comes after the milder ones" {
  expect max(stalls_when_pinned, stalls_to_stir_others) < stalls_in_a_jam
  expect stalls_in_a_jam < stalls_when_passed < stalls_to_back_off
  expect stalls_to_back_off < stalls_when_penned < stalls_when_left_behind
}
