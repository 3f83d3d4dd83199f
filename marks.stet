// A set of a group's seats, as bits. All of a group's members write to it, so its size decides how
// many cache lines pass between their processors.

import ./layout { Width }

internal type Marks { words: [u64; 4] = [0; 4] }

pub fn Marks.new() -> Marks { Marks {} }

pub fn Marks.has(self, seat: u8) -> Bool { (@words[seat / 64] >> (seat % 64)) & 1 == 1 }

pub fn Marks.add(edit self, seat: u8) {
  claim every other: u8 { @has(other) == (other == seat or (old self).has(other)) }

  @words[seat / 64] |= u64(1) << (seat % 64)
}

// Empties the set as far as `width`. A narrow group never touches the later words.
pub fn Marks.clear(edit self, width: Width) {
  claim every seat: u8 { seat >= width or not @has(seat) }

  @words[0] = 0
  if width > 64 { @words = [0; 4] }
}
