// Who the members are, and which seat each has. There are never any gaps between the seats.

import ./group { Token }

internal data Entry { id: Token, name: Text }

pub type Roster { pub readonly seats: List<Entry> = [], seat_by_id: Map<Token, Size> = Map() }
  claim every seat, entry in @seats { @seat_by_id.get(entry.id) == seat }
  claim every id, seat in @seat_by_id { seat < @seats.size and @seats[seat].id == id }

pub fn Roster.new() -> Roster { Roster {} }

pub fn Roster.seat_of(self, id: Token) -> Size? {
  claim if result is some(seat) { seat < @seats.size and @seats[seat].id == id }
  claim if result is none {
    every entry in @seats { entry.id != id }
  }

  @seat_by_id.get(id)
}

// Gives a newcomer the first free seat, and returns it.
pub fn Roster.add(edit self, id: Token, name: Str) -> Size {
  require @seat_of(id) is none

  claim result == old @seats.size and @seats == old @seats + [Entry { id, name }]

  seat = @seats.size
  @seats.push(Entry { id, name })
  @seat_by_id[id] = seat
  seat
}

// Removes a member and returns the seat that it had, which goes to the member in the last seat.
// Returns none if there's no such member.
pub fn Roster.remove(edit self, id: Token) -> Size? {
  claim result == (old self).seat_of(id) and @seat_of(id) is none
  claim @seats.size == old @seats.size - Int(result is not none)
  claim every seat, entry in @seats {
    entry == (old @seats)[if result == seat { @seats.size } else { seat }]
  }

  seat = try @seat_by_id.swap_remove(id)
  _ = @seats.swap_remove(seat)
  if @seats.get(seat) is some(moved) { @seat_by_id[moved.id] = seat }
  seat
}
