test "marks agree with a set" (width: Width, seats: List<u8>) {
  var marks = Marks.new(), model = Set<Int>()
  for number in seats {
    seat = Int(number) % width
    marks.add(u8(seat))
    model.add(seat)
  }

  for seat in 0..width { expect marks.has(u8(seat)) == model.has(seat) }
  marks.clear(width)
  for seat in 0..width { expect not marks.has(u8(seat)) }
}
