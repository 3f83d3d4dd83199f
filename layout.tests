test place_of_seat {
  4, 0 => Place { group: 0, slot: 0 }
  4, 3 => Place { group: 0, slot: 3 }
  4, 4 => Place { group: 1, slot: 0 }
}

test place_of_group {
  4, 1 => Place { group: 0, slot: 4 }
  4, 4 => Place { group: 0, slot: 7 }
  4, 5 => Place { group: 1, slot: 4 }
}

test group_count {
  4, 0 => 1
  4, 4 => 1
  4, 5 => 2
}

test "groups of four seat 4, 20, 84 and 340 members in one to four levels" {
  for levels, members in [4, 20, 84, 340] {
    expect depth_of_seat(4, members - 1) == levels
    expect depth_of_seat(4, members) == levels + 1
  }
}

test "the slots in use are those that some seat or group has" {
  width = each(2, 3)
  seat_count = each(0..30)
  var places = List.filled_by(seat_count, seat => place_of_seat(width, seat))
  for group in 1..group_count(width, seat_count) { places.push(place_of_group(width, group)) }
  for group in 0..20 {
    expect slots_in_use(width, group, seat_count) == places.count(place => place.group == group)
  }
}
