// Returns how many of the turns were allowed to watch, if this many watches in ten miss.
fn Watches.play(edit self, turns: Size, misses_in_ten: Size) -> Size {
  var allowed: Size = 0
  for _ in 0..turns {
    if not @allow() { continue }
    if allowed % 10 < misses_in_ten { @note_miss() }
    allowed += 1
  }

  allowed
}

test "watches go on while most of them succeed" {
  var watches = Watches.new()
  expect watches.play(10_000, misses_in_ten: each(0, 1, 4)) == 10_000
}

test "watches that mostly miss are seldom tried, and come back once they succeed" {
  var watches = Watches.new()
  expect watches.play(100_000, misses_in_ten: each(7, 10)) < 1000
  expect watches.play(100_000, misses_in_ten: 0) >= 100_000 - most_penalty
}
