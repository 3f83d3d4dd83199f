// How one barrier's groups work together. Nothing here ever holds two locks, since a package can't
// unless its user marks it as trusted.
//
// Whoever completes a group lets go of its lock, and then takes its report to the group above. The
// root's board knows how many arrivals the round needs, and ends it when the root has counted that
// many.
//
// So a join only has to raise that number. The newcomer's group may already have reported, but its
// arrival makes the group report again. A report covers all that the group has counted in the round
// and replaces any earlier one, so it does no harm if one comes early, late or twice.
//
// A member leaves by arriving with no number, unless it has arrived. The tree shrinks as the round
// ends, and each member learns its next seat as it collects the total.
//
// A member is replaced by leaving, in a round that has been told to expect one more. Its group
// would take it for a repeat if it had heard from the successor first, so the successor only gets
// the seat as the departure is finished, by whichever thread does that. One that moves up to a gap
// is seated at once, like any newcomer.
//
// A latecomer is dismissed by being made to leave. Arrivals don't pass the root, so its own group
// has to settle whether it's late: first that's given a cutoff, after which it takes no number from
// the member. Then the board records the dismissal, and only then is the group told of a departure,
// so the round can't end without the member's name.
//
// Newcomers can join that round, and arrive in it, until it's sealed. That's by the end of the
// first pass over its groups, and the board then dismisses any more as they join. So the passes
// end.
//
// A limit can stop a task between any two locks, and then only its cleanups run. So each job that a
// round depends on has a cleanup that finishes it. A cleanup has a limit too, so what it has to do
// mustn't grow with the barrier. A large dismissal is left for whoever next needs it to be over.

import tasks { Notify }
import ./barrier { Locks, Newcomers, Release, Seating, Turn, lock_count }
import ./board { Broken, Misuse, Outcome, Position, Succession, Timeout }
import ./group { Arrival, Cutoff, Report, Round, Tally }
import ./layout {
  Place, Width, depth, depth_of_seat, group_count, levels_above, place_of_group, place_of_seat,
  root,
}
import ./relay { Bells, Duty, ring }
import ./roster { Entry, MemberId, in_joining_order }
import ./sweep { Abandoned }

pub type Quorum = Int where it >= 1

pub type Tree {
  pub readonly key: Notify,
  pub readonly width: Width,
  pub readonly quorum: Quorum?,
  root_lock: Size,
}

// What a member's own group made of its arrival.
type Reception = accepted | refused | too_late

// How long a timeout leaves a join to finish before it looks again.
const pause_for_join = 100us

// How much of a dismissal a stopped task's cleanup does by itself.
const batches_after_stop = 16

// The round that's under way, and its members in the order in which they joined.
pub data RollCall { round: Int, members: List<Attendance> }

// `depth` is the number of groups above the member's own.
pub data Attendance { name: Text, depth: Size, has_arrived: Bool }

// Returns the names of the members who haven't arrived.
pub fn RollCall.latecomers(self) -> List<Text> {
  claim result == @members.flat_map(member => if member.has_arrived { [] } else { [member.name] })

  @members.filter(member => not member.has_arrived).map(member => member.name)
}

pub fn Tree.open(width: Width, quorum: Quorum? = none) -> Tree {
  // Barriers start at different locks, so that their roots don't all compete for one.
  tree = Tree { key: Notify.new(), width, quorum, root_lock: Locks.count_barrier(0) }
  Locks.add_hub(tree.root_lock, tree.key, width)
  tree
}

pub fn Tree.close(self) {
  breaking = Breaking { tree: self }
  if Locks.remove_hub(@root_lock, @key) is some(seats) { @remove_groups(seats) }
  breaking.cancel_cleanup()
}

pub fn Tree.break_with(self, reason: Broken) {
  breaking = Breaking { tree: self }
  if Locks.break_with(@root_lock, @key, reason) is some(seats) { @remove_groups(seats) }
  breaking.cancel_cleanup()
}

unique type Breaking { tree: Tree } cleanup finish_break(tree)

// One group at each lock is enough to turn every arrival away. Dropping the barrier frees the rest.
fn finish_break(tree: Tree) {
  seats = Locks.seats_if_broken(tree.root_lock, tree.key) else return
  if Locks.is_closed(tree.root_lock, tree.key) { return tree.remove_groups(seats) }
  tree.remove_groups(tree.seats_at_every_lock(seats))
}

// A broken barrier loses its lower groups. So an arrival is refused, and then learns why from the
// board. Until then groups stay in memory, even when the tree has shrunk, because their slots are
// what refuses a repeated arrival from an out-of-date copy of a member.
fn Tree.remove_groups(self, seats: Size) {
  for group in 1..group_count(@width, seats) { Locks.retire_group(@lock(group), @key, group) }

  // A member's timeout can race the dropping of its barrier, and nobody else would then tidy up.
  if not Locks.is_closed(@root_lock, @key) { return }
  for group in 1..group_count(@width, @seats_at_every_lock(seats)) {
    Locks.forget(@lock(group), @key)
  }
}

// Returns how many of these seats it takes for their lower groups to cover all the locks in use.
fn Tree.seats_at_every_lock(self, seats: Size) -> Size { min(seats, (lock_count + 1) * @width) }

pub fn Tree.join(self, name: Str) -> (MemberId, Position) {
  // It locks the root, and then one group on each level down to the newcomer's.
  claim never uses Locks except [Locks.admit, Locks.ensure_group, undo_join]
  claim Locks.admit.calls.size == 1
  claim if succeeds {
    Locks.ensure_group.calls.size == levels_above(@width, result.1.seat / @width)
  }

  (id, position) = Locks.admit(@root_lock, @key, name)
  joining = Joining { tree: self, id, seat: position.seat }
  @ensure_groups(position.seat)
  joining.cancel_cleanup()
  (id, position)
}

// A join that's stopped never returns its member, so nobody else could make that leave.
unique type Joining { tree: Tree, id: MemberId, seat: Size } cleanup undo_join(tree, id, seat)

fn undo_join(tree: Tree, id: MemberId, seat: Size) {
  tree.ensure_groups(seat)
  finish_leave(tree, id)
}

// The groups above a seat's may be missing too, if those who are first in them are still joining.
fn Tree.ensure_groups(self, seat: Size) {
  var group = place_of_seat(@width, seat).group
  while group != root {
    Locks.ensure_group(@lock(group), @key, @width, group)
    group = place_of_group(@width, group).group
  }
}

pub fn Tree.leave(self, id: MemberId) {
  leaving = Leaving { tree: self, id }
  @see_out(id)
  leaving.cancel_cleanup()
}

unique type Leaving { tree: Tree, id: MemberId } cleanup finish_leave(tree, id)

fn finish_leave(tree: Tree, id: MemberId) {
  // If an earlier try told the group, this one is refused there, and wouldn't take its report up.
  position = Locks.start_leaving(tree.root_lock, tree.key, id) else return
  finish_climb(tree, place_of_seat(tree.width, position.seat).group, position.round)
  tree.see_out(id)
}

// Each step is safe to repeat, so one thread can finish what another began.
fn Tree.see_out(self, id: MemberId) {
  // A seat is only freed once its group has been told, by an arrival that brings nothing.
  claim before Tree.deliver(_, arrival) {
    last Locks.start_leaving(_, _, id) returned some(position)
      and arrival == @member_arrival(id, position, none)
  }

  claim before Locks.finish_leaving(_, _, leaver) { leaver == id and Tree.deliver returned _ }
  claim after Locks.start_leaving returned some(_) { Locks.finish_leaving called }

  position = Locks.start_leaving(@root_lock, @key, id) else return
  @vacate(id, position)
}

// Finishes a departure that the board has begun.
fn Tree.vacate(self, id: MemberId, position: Position) {
  claim before Tree.deliver(_, arrival) { arrival == @member_arrival(id, position, none) }
  claim before Locks.finish_leaving(_, _, leaver) { leaver == id and Tree.deliver returned _ }
  claim Locks.finish_leaving called

  _ = @deliver(@member_arrival(id, position, none))
  Locks.finish_leaving(@root_lock, @key, id)
}

// Returns the successor's id and position.
pub fn Tree.replace(self, id: MemberId, name: Str) -> (MemberId, Position) {
  // It takes the locks of a leave, and only fails if the board refuses it.
  claim never uses Locks except [Locks.start_replacing, Tree.vacate, abandon_replacement]
  claim Locks.start_replacing.calls.size == 1 and fails == (Locks.start_replacing failed)

  // The old member is seen out before anyone is given its successor.
  claim before Locks.start_replacing(_, _, leaver, named) { leaver == id and named == name }
  claim if succeeds {
    last Locks.start_replacing returned started
      and result == (started.successor, started.position)
      and Tree.vacate.calls.size == 1
      and every Tree.vacate(_, leaver, position) returned _ {
        leaver == id and position == started.vacated
      }
  }

  Succession { vacated, successor, position } = Locks.start_replacing(@root_lock, @key, id, name)
  replacing = Replacing { tree: self, id, successor }
  @vacate(id, vacated)
  replacing.cancel_cleanup()
  (successor, position)
}

// A replacement that's stopped never returns its successor, so that has to leave too.
unique type Replacing { tree: Tree, id: MemberId, successor: MemberId }
  cleanup abandon_replacement(tree, id, successor)

fn abandon_replacement(tree: Tree, id: MemberId, successor: MemberId) {
  finish_leave(tree, id)
  finish_leave(tree, successor)
}

// Counts a member's arrival, and returns the position at which it was counted. That's `known`,
// unless the caller's copy of the member has missed a round.
pub fn Tree.arrive(self, id: MemberId, known: Position, value: Int) -> Position {
  // It takes one lock for each level at most, and two more each time that its group refuses it.
  claim if succeeds { @climbed_once(result.seat) }
  claim before Locks.position { last Tree.deliver returned :refused | :too_late }
  claim never uses Locks except [Locks.arrive, Locks.position, Locks.dismiss, finish_climb]

  // It only dismisses its own member, whose number has been turned away.
  claim before Locks.dismiss(_, _, latecomer, round) {
    latecomer == id and last Tree.deliver(_, arrival) returned :too_late and arrival.round == round
  }

  claim if succeeds { Locks.dismiss never called }

  // It brings the caller's number, to a position that the board gave, until that's accepted.
  claim before Tree.deliver(_, arrival) {
    Tree.deliver never returned :accepted
      and (arrival == @member_arrival(id, known, value)
        or any Locks.position(_, _, asked) returned actual {
          asked == id and arrival == @member_arrival(id, actual, value)
        })
  }

  claim succeeds == (Tree.deliver returned :accepted)

  var position = known
  loop {
    match @deliver(@member_arrival(id, position, value)) {
      :accepted => return position
      :refused => {
        actual = @position(id)
        if actual.round == position.round { fail Misuse.already_arrived }
        position = actual
      }

      // Whoever set the cutoff may not have told the board yet. It will see the member out.
      :too_late => {
        _ = Locks.dismiss(@root_lock, @key, id, position.round)
        _ = @position(id)
        panic("a member that has missed a cutoff has no position")
      }
    }
  }
}

// Whether the arrivals so far, apart from refused ones, are no more than this seat has levels.
pub spec fn Tree.climbed_once(self, seat: Size) -> Bool {
  Locks.arrive.calls.size - Locks.position.calls.size <= levels_above(@width, seat / @width) + 1
}

pub fn Tree.member_arrival(self, id: MemberId, position: Position, value: Int?) -> Arrival {
  Position { round, seat, seats } = position
  tally = if value is some(sum) { Tally { count: 1, numbers: 1, sum } } else { Tally { count: 1 } }
  Arrival { place: place_of_seat(@width, seat), round, serial: id, tally, seats }
}

pub fn Tree.group_arrival(self, group: Size, round: Round, report: Report) -> Arrival {
  Report { tally, seats } = report
  Arrival { place: place_of_group(@width, group), round, serial: tally.count, tally, seats }
}

// Delivers an arrival, and then the report of each group that this completes.
fn Tree.deliver(self, first: Arrival) -> Reception {
  claim last Tree.climb(_, arrival) returned answer and arrival == first and answer == result

  climbing = Climbing { tree: self, group: first.place.group, round: first.round }
  reception = @climb(first)
  climbing.cancel_cleanup()
  reception
}

unique type Climbing { tree: Tree, group: Size, round: Round }
  cleanup finish_climb(tree, group, round)

// A stopped climb may have been holding any of these groups' reports, or have just ended the round.
fn finish_climb(tree: Tree, lowest: Size, round: Round) {
  claim wake(tree.key) called

  var group = lowest
  while group != root {
    if Locks.report(tree.lock(group), tree.key, group, round) is some(report) {
      _ = tree.climb(tree.group_arrival(group, round, report))
    }

    group = place_of_group(tree.width, group).group
  }

  wake(tree.key)
}

// Does the work of `deliver`, with no protection against a stop.
inline fn Tree.climb(self, first: Arrival) -> Reception {
  // It takes one lock for each level, at most.
  spec levels = levels_above(@width, first.place.group)

  claim Locks.arrive.calls.size <= levels + 1
  claim if result is not :accepted { Locks.arrive.calls.size == 1 }
  claim never uses Locks except [Locks.arrive]

  // Each group is asked under its own lock, and is given the report of the one before it.
  claim before Locks.arrive(lock, key, arrival) {
    lock == @root_lock + arrival.place.group and key == @key
  }

  claim before Locks.arrive(_, _, arrival) {
    (Locks.arrive never called and arrival == first)
      or (last Locks.arrive(_, _, below) returned :completed(report)
        and below.place.group != root
        and arrival == @group_arrival(below.place.group, below.round, report))
  }

  // No report is dropped, and the end of a round is announced.
  claim Locks.arrive called and not last Locks.arrive returned :completed(_)
  claim (result is :refused) == (Locks.arrive.calls[0].result is some(:refused))
  claim (result is :too_late) == (Locks.arrive.calls[0].result is some(:too_late))
  claim after Locks.arrive returned :ended_round | :ended_with_sleepers(_) { wake(@key) called }

  var arrival = first
  loop {
    invariant if Locks.arrive.calls.size == 0 {
      arrival == first
    } else {
      arrival.place.group < first.place.group
        and Locks.arrive.calls[0].result is some(:completed(_))
    }

    match Locks.arrive(@lock(arrival.place.group), @key, arrival) {
      :completed(report) => arrival = @group_arrival(arrival.place.group, arrival.round, report)
      :counted => return :accepted
      :ended_round => {
        wake(@key)
        return :accepted
      }

      :ended_with_sleepers(lanes) => {
        wake(@key)
        for bells in lanes { ring(bells) }
        return :accepted
      }

      // Higher up, a refusal means that a later report has got there first.
      :refused | :too_late if arrival.place.group != first.place.group => return :accepted
      :refused => return :refused
      :too_late => return :too_late
    }
  }
}

// Wakes those who wait on the barrier's key. Waking them under the root's lock, which they all need
// next, makes a round of 64 threads four times as slow.
fn wake(key: Notify) { key.wake_all() }

pub fn Tree.position(self, id: MemberId) -> Position { Locks.position(@root_lock, @key, id) }

// Returns none if the round hasn't ended, even after taking over any dismissal that was abandoned.
pub fn Tree.outcome(self, id: MemberId, round: Round) -> Outcome? {
  @look(id, round) catch Abandoned(_) {
    @take_over()
    @look(id, round) catch Abandoned(_) { none }
  }
}

pub fn Tree.look(self, id: MemberId, round: Round) -> Outcome? {
  Locks.outcome(@root_lock, @key, id, round)
}

pub fn Tree.line_up(self, id: MemberId, position: Position) -> Turn {
  Locks.line_up(@root_lock, @key, id, position)
}

pub fn Tree.check(self, id: MemberId, round: Round, duty: Duty) -> Release? {
  Locks.check(@root_lock, @key, id, round, duty)
}

pub fn Tree.withdraw(self, round: Round, duty: Duty) -> Bells {
  Locks.withdraw(@root_lock, @key, round, duty)
}

pub fn Tree.note_missed_watch(self) { Locks.note_missed_watch(@root_lock, @key) }

// Settles a round for a member whose time is up, so that afterward it has either ended or broken.
pub fn Tree.time_out(self, id: MemberId, round: Round) {
  // It only breaks the barrier to name the latecomers in a roll call of this round's members.
  claim before Tree.call_roll(_, asked, seats) {
    asked == round
      and last Locks.seating returned seating
      and seating.round == round
      and seating.seats == seats
  }

  // If that has none, it names those who have joined since.
  claim before Tree.late_newcomers(_, asked, _) {
    asked == round and last Tree.call_roll returned roll and roll.latecomers().is_empty()
  }

  claim before Tree.break_with(_, reason) {
    reason is :timed_out(late)
      and late.round == round
      and not late.latecomers.is_empty()
      and last Tree.call_roll returned roll
      and (late.latecomers == roll.latecomers()
        or (roll.latecomers().is_empty()
          and last Tree.late_newcomers returned some((names, _))
          and late.latecomers == names))
  }

  // It dismisses them instead if the round's groups have as many numbers as the quorum.
  claim before Tree.has_quorum(_, asked, seats) {
    asked == round
      and last Tree.call_roll(_, _, called) returned roll
      and if roll.latecomers().is_empty() {
        last Tree.late_newcomers returned some((_, seats_now)) and seats == seats_now
      } else {
        seats == called.size
      }
  }

  claim before Tree.break_with { last Tree.has_quorum returned false }
  claim before Tree.go_on_without_latecomers(_, asked) {
    asked == round and last Tree.has_quorum returned true
  }

  // It goes on until the round is over, or the board fails it.
  claim fails
    or Tree.outcome returned some(_)
    or any Locks.seating returned seating { seating.round != round }

  // A pass settles the round, unless another thread is partway through a call.
  while @outcome(id, round) is none {
    // After a break, it's for `outcome` to say whether this round ended first.
    Seating { round: current, seats, last_id } = Locks.seating(@root_lock, @key) catch _ {
      continue
    }

    if current != round { return }

    var latecomers = @call_roll(round, seats).latecomers(), seat_count = seats.size
    if latecomers.is_empty() {
      @help_finish(round, seats)
      (latecomers, seat_count) = @late_newcomers(round, last_id) else continue
    }

    if @has_quorum(round, seat_count) {
      @go_on_without_latecomers(round)
    } else {
      @break_with(:timed_out(Timeout { round, latecomers }))
    }
  }
}

// A roll call of a large barrier is so slow that whoever is late may always have joined since it
// began. So this only asks about those who have, until it has caught up with the joins. Returns the
// first that it finds late, and how many seats there were by then.
fn Tree.late_newcomers(self, round: Round, after: MemberId) -> (List<Text>, Size)? {
  claim if result is some((names, _)) { not names.is_empty() }

  var latest = after
  loop {
    Newcomers { members, seats } = try Locks.newcomers(@root_lock, @key, round, latest)
    latest = (try members.last()).1.id
    var names = List<Text>()
    for (seat, entry) in members {
      place = place_of_seat(@width, seat)
      if not Locks.has_arrived(@lock(place.group), @key, place, round, entry.id) {
        names.push(entry.name)
      }
    }

    if not names.is_empty() { return (names, seats) }
  }
}

// Finishes the job of any thread that's partway through arriving or leaving.
fn Tree.help_finish(self, round: Round, seats: [Entry?]) {
  for seat, held in seats {
    if held is some(entry) and entry.is_leaving {
      @vacate(entry.id, Position { round, seat, seats: seats.size })
    }
  }

  for group in reverse 1..group_count(@width, seats.size) {
    report = Locks.report(@lock(group), @key, group, round) else continue
    _ = @deliver(@group_arrival(group, round, report))
  }
}

// The root hasn't heard from a group that has a latecomer, so this asks each group.
fn Tree.has_quorum(self, round: Round, seats: Size) -> Bool {
  // Each group is asked once, about this round.
  claim before Locks.own_numbers(_, _, group, asked) {
    group == Locks.own_numbers.calls.size and asked == round
  }

  claim if @quorum is some(needed) {
    Locks.own_numbers.calls.size == group_count(@width, seats)
      and result == (numbers_found() >= needed)
  } else {
    not result
  }

  quorum = @quorum else return false
  var numbers = 0
  for group in 0..group_count(@width, seats) {
    invariant Locks.own_numbers.calls.size == group and numbers == numbers_found()

    numbers += Locks.own_numbers(@lock(group), @key, group, round)
  }

  numbers >= quorum
}

spec fn numbers_found() -> Int { Locks.own_numbers.calls.sum(call => call.result else 0) }

// Returns once the round has ended or broken.
fn Tree.go_on_without_latecomers(self, round: Round) {
  claim before Locks.start_dismissing(_, _, asked) { asked == round }
  claim last Tree.sweep(_, swept, _) returned true and swept == round

  dismissing = Dismissing { tree: self, round }
  Locks.start_dismissing(@root_lock, @key, round)
  while not @sweep(round) {
    // Only the join may make its groups, since nothing keeps the barrier open for a timeout.
    if not tasks.is_canceled() { _ = tasks.sleep(pause_for_join) }
  }

  dismissing.cancel_cleanup()
}

unique type Dismissing { tree: Tree, round: Round } cleanup finish_dismissal(tree, round)

fn finish_dismissal(tree: Tree, round: Round) {
  tree.abandon(round)
  _ = tree.sweep(round, most_batches: batches_after_stop)
}

// Leaves a dismissal for others to finish. No latecomer can arrive in the meantime.
pub fn Tree.abandon(self, round: Round) {
  (cutoff, seats) = Locks.abandon(@root_lock, @key, round) else return
  for group in 1..group_count(@width, @seats_at_every_lock(seats)) {
    Locks.post_cutoff(@lock(group), @key, group, cutoff)
  }
}

// Finishes any dismissal that has been abandoned, unless that would mean waiting for a join.
pub fn Tree.take_over(self) {
  // It never begins one.
  claim Locks.start_dismissing never called

  if @quorum is none { return }
  if Locks.abandoned_round(@root_lock, @key) is some(round) { _ = @sweep(round) }
}

// Carries a dismissal on. Returns true once the round has ended or broken, and false if it stops
// short, as it does at a group that a join has yet to make. Each step is safe to repeat, so any
// number of threads can do this at once.
fn Tree.sweep(self, round: Round, most_batches: Size = Size.largest()) -> Bool {
  claim before Locks.next_batch(_, _, asked) { asked == round }
  claim if result { last Locks.next_batch returned none }
  claim before Tree.settle_group(_, group, cutoff, entries, seats) {
    last Locks.next_batch returned some(batch)
      and (cutoff, seats) == (batch.cutoff, batch.seats)
      and entries == batch.entries_of(@width, group)
  }

  for _ in 0..most_batches {
    batch = Locks.next_batch(@root_lock, @key, round) else return true
    for group in reverse batch.first_group..batch.end_group {
      if not @settle_group(group, batch.cutoff, batch.entries_of(@width, group), batch.seats) {
        return false
      }
    }

    Locks.finish_batch(@root_lock, @key, round, batch.number)
  }

  false
}

// Dismisses a group's latecomers, sees its leavers out, and takes its report up one level. Returns
// false if there's no such group.
fn Tree.settle_group(self, group: Size, cutoff: Cutoff, entries: [Entry?], seats: Size) -> Bool {
  require entries.size <= @width

  // A member is only dismissed if its own group hadn't heard from it after taking the cutoff.
  claim before Locks.has_arrived(_, _, place, asked, id) {
    asked == cutoff.round
      and last Locks.cut_off(_, _, number, given) returned true
      and (number, given) == (group, cutoff)
      and place.group == group
      and any slot, held in entries { held?.id == id and place.slot == slot }
  }

  claim before Locks.dismiss(_, _, id, missed) {
    missed == cutoff.round
      and last Locks.has_arrived(_, _, _, _, asked) returned false
      and asked == id
  }

  // A seat is only freed once its group has been told, by an arrival that brings nothing.
  claim before Locks.finish_leaving(_, _, id) {
    last Locks.arrive_and_wake(_, _, arrival) returned _
      and (arrival.serial, arrival.round, arrival.tally) == (id, cutoff.round, Tally { count: 1 })
      and any slot, held in entries { held?.id == id and arrival.place == Place { group, slot } }
  }

  round = cutoff.round
  if not Locks.cut_off(@lock(group), @key, group, cutoff) { return false }
  for slot, held in entries {
    entry = held else continue
    if not entry.is_leaving {
      if Locks.has_arrived(@lock(group), @key, Place { group, slot }, round, entry.id) { continue }
      if Locks.dismiss(@root_lock, @key, entry.id, round) is none { continue }
    }

    position = Position { round, seat: group * @width + slot, seats }
    Locks.arrive_and_wake(@lock(group), @key, @member_arrival(entry.id, position, none))
    Locks.finish_leaving(@root_lock, @key, entry.id)
  }

  if group != root and Locks.report(@lock(group), @key, group, round) is some(report) {
    arrival = @group_arrival(group, round, report)
    Locks.arrive_and_wake(@lock(arrival.place.group), @key, arrival)
  }

  true
}

pub fn Tree.roll_call(self) -> RollCall {
  // The groups' word only stands by itself if the board then says that nobody can be dismissed.
  claim before Locks.has_dismissed_since(_, _, asked) {
    last Tree.call_roll(_, round, _) returned _ and asked == round
  }

  claim if succeeds {
    last Locks.has_dismissed_since returned false or last Tree.revise_roll returned result
  }

  Seating { round, seats, .. } = Locks.seating(@root_lock, @key)
  roll = @call_roll(round, seats)

  // This fails after a break, which would have removed the record of who had arrived.
  if not Locks.has_dismissed_since(@root_lock, @key, round) { return roll }
  @revise_roll(roll, seats)
}

// A group takes a dismissal for an arrival, so its word is only good for one who is still a member
// afterward. This lists those who are members now. If the round is a later one, any arrival in it
// has come during the roll call, and needn't be shown.
fn Tree.revise_roll(self, roll: RollCall, seats: [Entry?]) -> RollCall {
  Seating { round, seats: seats_now, .. } = Locks.seating(@root_lock, @key)
  var arrived = Set<MemberId>()
  if round == roll.round {
    for at, (id, _) in in_joining_order(seats) {
      if roll.members[at].has_arrived { arrived.add(id) }
    }
  }

  members = in_joining_order(seats_now).map(((id, seat)) => {
    entry = seats_now[seat] else panic("a member's seat isn't empty")
    Attendance {
      name: entry.name,
      depth: depth_of_seat(@width, seat),
      has_arrived: arrived.has(id),
    }
  })

  RollCall { round, members }
}

fn Tree.call_roll(self, round: Round, seats: [Entry?]) -> RollCall {
  spec order = in_joining_order(seats)

  // Each member is listed once, with what its own group said of it in this round.
  claim result.round == round
    and result.members.size == order.size
    and Locks.has_arrived.calls.size == order.size
  claim every at, member in result.members {
    @is_answer(member, Locks.has_arrived.calls[at], round, order[at].0, order[at].1)
      and seats[order[at].1]?.name == member.name
  }

  var members = List<Attendance>()
  for done, (id, seat) in in_joining_order(seats) {
    invariant members.size == done and Locks.has_arrived.calls.size == done

    entry = seats[seat] else panic("a member's seat isn't empty")
    place = place_of_seat(@width, seat)
    has_arrived = Locks.has_arrived(@lock(place.group), @key, place, round, id)
    members.push(Attendance { name: entry.name, depth: depth(@width, place.group), has_arrived })
  }

  RollCall { round, members }
}

spec fn Tree.is_answer(
  self,
  member: Attendance,
  call: CallOf<Locks.has_arrived>,
  round: Round,
  id: MemberId,
  seat: Size,
) -> Bool {
  call.args.place == place_of_seat(@width, seat)
    and call.args.round == round
    and call.args.id == id
    and call.result == member.has_arrived
}

// Lock numbers wrap around, so in a large tree several groups share each lock.
fn Tree.lock(self, group: Size) -> Int { @root_lock + group }
