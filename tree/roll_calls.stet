// Finding out who has arrived. The root knows who the members are, but only a member's own group
// knows whether it has arrived, so each is asked in turn. `call_roll` does that for a user's roll
// call, and for a timeout's.

part of tree

// The round that's under way, and its members in the order in which they joined.
pub data RollCall { round: Int, members: List<Attendance> }

// `depth` is the number of groups above the member's own.
pub data Attendance { name: Text, depth: Size, has_arrived: Bool }

// Returns the names of the members who haven't arrived.
pub fn RollCall.latecomers(self) -> List<Text> {
  claim result == @members.flat_map(member => if member.has_arrived { [] } else { [member.name] })

  @members.filter(member => not member.has_arrived).map(member => member.name)
}

pub fn Tree.roll_call(self) -> RollCall {
  // It lists each member once, in joining order, as the root last gave them.
  claim if succeeds {
    last Locks.seating returned seating
      and result.round == seating.round
      and @lists(result.members, in_joining_order(seating.seats))
  }

  claim before Tree.call_roll(_, round, members) {
    last Locks.seating returned seating
      and (round, members) == (seating.round, in_joining_order(seating.seats))
  }

  // The groups' word only stands by itself if the board then says that nobody can be dismissed.
  claim before Locks.has_dismissed_since(_, _, asked) {
    last Tree.call_roll(_, round, _) returned _ and asked == round
  }

  // Otherwise it's only repeated for those who are still members of that round.
  claim if succeeds {
    last Tree.call_roll(_, round, _) returned roll
      and if last Locks.has_dismissed_since returned false {
        result.round == round and has_same_arrivals(result.members, roll)
      } else {
        last Locks.seating returned now and every at, line in in_joining_order(now.seats) {
          result.members.get(at)?.has_arrived
            == (now.round == round and is_marked_arrived(roll, line.id))
        }
      }
  }

  Seating { round, seats, .. } = Locks.seating(@root_lock, @key)
  roll = @call_roll(round, in_joining_order(seats))

  // This fails after a break, which would have removed the record of who had arrived.
  if not Locks.has_dismissed_since(@root_lock, @key, round) { return @show_roll(round, roll) }

  // If the round is a later one, any arrival in it has come during this call, and needn't be shown.
  now = Locks.seating(@root_lock, @key)
  members = in_joining_order(now.seats)
  @show_roll(now.round, if now.round == round { revise_roll(roll, members) } else { members })
}

// Fills in each line with what its member's own group says of it in this round.
inline fn Tree.call_roll(self, round: Round, take roll: List<RollLine>) -> List<RollLine> {
  claim result.size == (old roll).size and Locks.has_arrived.calls.size == result.size
  claim every at, line in result {
    line == RollLine { ..(old roll)[at], has_arrived: line.has_arrived }
      and @is_answer(line, Locks.has_arrived.calls[at], round)
  }

  for edit line in roll {
    place = place_of_seat(@width, line.seat)
    line.has_arrived = Locks.has_arrived(@lock(place.group), @key, place, round, line.id)
  }

  roll
}

spec fn Tree.is_answer(
  self,
  line: RollLine,
  call: CallOf<Locks.has_arrived>,
  round: Round,
) -> Bool {
  call.args.place == place_of_seat(@width, line.seat)
    and call.args.round == round
    and call.args.id == line.id
    and call.result == line.has_arrived
}

// A group takes a dismissal for an arrival, so its word is only good for one who is still a member
// afterward. This carries what the groups said over to those who are members now.
fn revise_roll(called: [RollLine], take members: List<RollLine>) -> List<RollLine> {
  claim result.size == (old members).size
  claim every at, line in result {
    line == RollLine { ..(old members)[at], has_arrived: line.has_arrived }
      and line.has_arrived == is_marked_arrived(called, line.id)
  }

  var arrived = Set<MemberId>()
  for line in called {
    if line.has_arrived { arrived.add(line.id) }
  }

  for edit line in members { line.has_arrived = arrived.has(line.id) }
  members
}

spec fn is_marked_arrived(roll: [RollLine], id: MemberId) -> Bool {
  roll.any(line => line.id == id and line.has_arrived)
}

// Puts a roll in the form that users see.
inline fn Tree.show_roll(self, round: Round, take roll: List<RollLine>) -> RollCall {
  claim result.round == round
  claim @lists(result.members, old roll) and has_same_arrivals(result.members, old roll)

  var members = List<Attendance>()
  members.reserve(roll.size)
  for line in take roll {
    depth = depth_of_seat(@width, line.seat)
    members.push(Attendance { name: take line.name, depth, has_arrived: line.has_arrived })
  }

  RollCall { round, members }
}

spec fn Tree.lists(self, members: [Attendance], roll: [RollLine]) -> Bool {
  members.size == roll.size and every at, member in members {
    member.name == roll[at].name and member.depth == levels_above_seat(@width, roll[at].seat)
  }
}

spec fn has_same_arrivals(members: [Attendance], roll: [RollLine]) -> Bool {
  members.size == roll.size
    and every at, member in members { member.has_arrived == roll[at].has_arrived }
}
