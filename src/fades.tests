test "a fade waits, moves in a straight line, and then holds" {
  rising = Fade { from: 20, to: 100, start: 1_000, length: 4_000 }
  times: List<Instant> = [0, 1_000, 2_000, 4_999, 5_000, 9_000]
  expect times.map(time => rising.level_at(time)) == [20, 20, 40, 99, 100, 100]

  falling = Fade { ..rising, from: 100, to: 20 }
  expect times.map(time => falling.level_at(time)) == [100, 100, 80, 20, 20, 20]
}
