// The shape of the tree, which depends only on how many seats there are.
//
// Groups are numbered level by level from the root, as in a heap. Each has `width` slots for
// members, followed by `width` slots for the groups below it. The members' slots of all the groups,
// taken in order, are the *seats*. As a round begins, its n members have the first n, and those
// who leave during it make gaps. Either way, the first free seat is in the shallowest group that
// has room.

// A group of 256 already holds all the threads that a program can start.
pub type Width = Int where 2 <= it <= 256

// One slot of one group.
internal data Place { group: Size, slot: Size }

pub const root = 0

pub fn place_of_seat(width: Width, seat: Size) -> Place {
  claim result.slot < width and result.group * width + result.slot == seat

  Place { group: seat / width, slot: seat % width }
}

// Returns the slot in which a group reports to the one above it.
pub fn place_of_group(width: Width, group: Size) -> Place {
  require group != root

  claim result.group < group and width <= result.slot < 2 * width
  claim result.group * width + (result.slot - width) + 1 == group

  Place { group: (group - 1) / width, slot: width + (group - 1) % width }
}

// Returns how many groups it takes to hold this many seats. Even an empty tree has its root.
pub fn group_count(width: Width, seat_count: Size) -> Size {
  claim result >= 1 and result * width >= seat_count
  claim result == 1 or (result - 1) * width < seat_count

  max(seat_count.ceil_div(width), 1)
}

// Returns how many of a group's slots, for members and for groups, a tree with this many seats
// uses.
pub fn slots_in_use(width: Width, group: Size, seat_count: Size) -> Size {
  claim result == range_list(0, 2 * width).count(slot => is_in_use(width, group, slot, seat_count))

  proof count_slots_in_use(width, group, seat_count, 2 * width)
  members = seat_count - group * width
  groups_below = group_count(width, seat_count) - (group * width + 1)
  members.clamp(0, width) + groups_below.clamp(0, width)
}

// A member's slot is in use if its seat is, and a group's slot if that group's first seat is.
pub spec fn is_in_use(width: Width, group: Int, slot: Int, seat_count: Int) -> Bool {
  if slot < width { return group * width + slot < seat_count }
  group_below(width, group, slot) * width < seat_count
}

// The group that reports to this slot.
pub spec fn group_below(width: Width, group: Int, slot: Int) -> Int {
  group * width + (slot - width) + 1
}

proof fn count_slots_in_use(width: Width, group: Size, seat_count: Size, end: Int) {
  require 0 <= end <= 2 * width

  claim range_list(0, end).count(slot => is_in_use(width, group, slot, seat_count))
    == max(0, min(seat_count - group * width, min(end, width)))
      + max(0, min(group_count(width, seat_count) - (group * width + 1), end - width))

  if end > 0 { count_slots_in_use(width, group, seat_count, end - 1) }
}

// Returns how many groups are above this seat's. A roll call asks that for every member, so this
// multiplies its way down from the root, which is quicker than dividing its way up.
pub fn depth_of_seat(width: Width, seat: Size) -> Size {
  claim result == levels_above_seat(width, seat)

  var levels: Size = 0, first_deeper_group = 1
  while seat >= first_deeper_group * width {
    invariant every group: Size {
      (levels_above(width, group) > levels) == (group >= first_deeper_group)
    }

    decreases seat - first_deeper_group

    first_deeper_group = first_deeper_group * width + 1
    levels += 1
  }

  levels
}

pub spec fn levels_above_seat(width: Width, seat: Int) -> Int {
  opaque

  levels_above(width, seat / width)
}

pub spec fn levels_above(width: Width, group: Int) -> Int {
  claim 0 <= result <= max(group, 0)

  if group <= 0 { 0 } else { 1 + levels_above(width, (group - 1) / width) }
}

// No seat is shallower than one that comes before it, so the first free one is the shallowest.
pub proof fn earlier_seats_are_no_deeper(width: Width, earlier: Size, later: Size) {
  require earlier <= later

  claim levels_above_seat(width, earlier) <= levels_above_seat(width, later)

  earlier_groups_are_no_deeper(width, earlier / width, later / width)
}

pub proof fn later_seats_are_no_shallower(width: Width, seat: Size) {
  claim every later: Size {
    later < seat or levels_above_seat(width, seat) <= levels_above_seat(width, later)
  } by {
    if seat <= later { earlier_seats_are_no_deeper(width, seat, later) }
  }
}

proof fn earlier_groups_are_no_deeper(width: Width, earlier: Int, later: Int) {
  require earlier <= later

  claim levels_above(width, earlier) <= levels_above(width, later)

  if earlier > 0 {
    earlier_groups_are_no_deeper(width, (earlier - 1) / width, (later - 1) / width)
  }
}

// Each level multiplies the number of groups by the width, so depth grows only as a logarithm.
pub proof fn depth_is_logarithmic(width: Width, group: Size) {
  require group != root

  claim width.power(levels_above(width, group) - 1) <= group

  if group > width { depth_is_logarithmic(width, (group - 1) / width) }
}
