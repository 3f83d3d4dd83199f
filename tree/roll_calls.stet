// Finding out who has arrived. The root knows who the members are, but only a member's own group
// knows whether it has arrived, so each is asked in turn.

part of tree

// The round that's under way, and its members in the order in which they joined.
pub data RollCall { round: Int, members: List<Attendance> }

// `depth` is the number of groups above the member's own.
pub data Attendance { name: Text, depth: Size, has_arrived: Bool }

// Returns the names of the members who haven't arrived.
pub fn RollCall.latecomers(self) -> List<Text> {
  claim result == @members.flat_map(member => if member.has_arrived { [] } else { [member.name] })

  @members.filter(member => not member.has_arrived).map(member => member.name)
}

pub fn Tree.roll_call(self) -> RollCall {
  // The groups' word only stands by itself if the board then says that nobody can be dismissed.
  claim before Locks.has_dismissed_since(_, _, asked) {
    last Tree.call_roll(_, round, _) returned _ and asked == round
  }

  claim if succeeds {
    last Locks.has_dismissed_since returned false or last Tree.revise_roll returned result
  }

  Seating { round, seats, .. } = Locks.seating(@root_lock, @key)
  roll = @call_roll(round, seats)

  // This fails after a break, which would have removed the record of who had arrived.
  if not Locks.has_dismissed_since(@root_lock, @key, round) { return roll }
  @revise_roll(roll, seats)
}

// A group takes a dismissal for an arrival, so its word is only good for one who is still a member
// afterward. This lists those who are members now. If the round is a later one, any arrival in it
// has come during the roll call, and needn't be shown.
fn Tree.revise_roll(self, roll: RollCall, seats: [Entry?]) -> RollCall {
  Seating { round, seats: seats_now, .. } = Locks.seating(@root_lock, @key)
  var arrived = Set<MemberId>()
  if round == roll.round {
    for at, (id, _) in in_joining_order(seats) {
      if roll.members[at].has_arrived { arrived.add(id) }
    }
  }

  members = in_joining_order(seats_now).map(((id, seat)) => {
    entry = seats_now[seat] else panic("a member's seat isn't empty")
    Attendance {
      name: entry.name,
      depth: depth_of_seat(@width, seat),
      has_arrived: arrived.has(id),
    }
  })

  RollCall { round, members }
}

fn Tree.call_roll(self, round: Round, seats: [Entry?]) -> RollCall {
  spec order = in_joining_order(seats)

  // Each member is listed once, with what its own group said of it in this round.
  claim result.round == round
    and result.members.size == order.size
    and Locks.has_arrived.calls.size == order.size
  claim every at, member in result.members {
    @is_answer(member, Locks.has_arrived.calls[at], round, order[at].0, order[at].1)
      and seats[order[at].1]?.name == member.name
  }

  var members = List<Attendance>()
  for done, (id, seat) in in_joining_order(seats) {
    invariant members.size == done and Locks.has_arrived.calls.size == done

    entry = seats[seat] else panic("a member's seat isn't empty")
    place = place_of_seat(@width, seat)
    has_arrived = Locks.has_arrived(@lock(place.group), @key, place, round, id)
    members.push(Attendance { name: entry.name, depth: depth(@width, place.group), has_arrived })
  }

  RollCall { round, members }
}

spec fn Tree.is_answer(
  self,
  member: Attendance,
  call: CallOf<Locks.has_arrived>,
  round: Round,
  id: MemberId,
  seat: Size,
) -> Bool {
  call.args.place == place_of_seat(@width, seat)
    and call.args.round == round
    and call.args.id == id
    and call.result == member.has_arrived
}
