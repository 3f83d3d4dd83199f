// Ending a round without its latecomers. A dismissal has these stages.
//
// 1. It *begins* when a timeout finds the quorum met. No timeout can then break that round.
// 2. It *sweeps* the groups in batches, from the last to the root, so that a group's turn comes
//    after those below it. Going over them all once is a *pass*. `settle_group` is one group's
//    turn.
// 3. The round is *sealed* after the first pass, or sooner if newcomers flood in. Until then they
//    can join it and arrive. From then on the board dismisses them as they join, so the passes end.
// 4. It's over when the round ends, in the ordinary way, or the barrier breaks.
//
// The timeout that began it normally finishes it, with any others that are settling that round. If
// its task is stopped, its cleanup *abandons* the dismissal: it shuts the latecomers out, wakes the
// waiters, and sweeps as much as it has time for. The rest is *taken over* by the first of these:
// - A wait or a poll. The root tells it `:abandoned`, so that nobody sleeps on a round that won't
//   end by itself. A wait goes on as if its own time had run out, unless it has been canceled.
// - A roll call, a leave or a replacement, before it does its own job. Each would otherwise find
//   some latecomers dismissed and others still members.
// - A latecomer's arrival, once it has been refused. Its thread may join again at once, and would
//   be dismissed again if that round were still open.
//
// A join, a break and a drop never take over. The root remembers how far the sweep has got
// (sweep.stet), so if one who takes over is stopped too, the next carries on from there.

part of tree

// How long a timeout leaves a join to finish before it looks again.
const pause_for_join = 100us

// How much of a dismissal a stopped task's cleanup does by itself.
const batches_after_stop = 16

// Returns once the round has ended or broken.
fn Tree.go_on_without_latecomers(self, round: Round) {
  claim before Locks.start_dismissing(_, _, asked) { asked == round }
  claim last Tree.sweep(_, swept, _) returned true and swept == round

  dismissing = Dismissing { tree: self, round }
  Locks.start_dismissing(@root_lock, @key, round)
  while not @sweep(round) {
    // Only the join may make its groups, since nothing keeps the barrier open for a timeout.
    if not tasks.is_canceled() { _ = tasks.sleep(pause_for_join) }
  }

  dismissing.cancel_cleanup()
}

unique type Dismissing { tree: Tree, round: Round } cleanup finish_dismissal(tree, round)

fn finish_dismissal(tree: Tree, round: Round) {
  tree.abandon(round)
  _ = tree.sweep(round, most_batches: batches_after_stop)
}

// Leaves a dismissal for others to finish. No latecomer can arrive in the meantime.
pub fn Tree.abandon(self, round: Round) {
  (cutoff, seat_count) = Locks.abandon(@root_lock, @key, round) else return
  for group in 1..group_count(@width, @seats_at_every_lock(seat_count)) {
    Locks.post_cutoff(@lock(group), @key, group, cutoff)
  }
}

// Finishes any dismissal that has been abandoned, unless that would mean waiting for a join.
pub fn Tree.take_over_dismissal(self) {
  // It never begins one.
  claim Locks.start_dismissing never called

  if @quorum is none { return }
  if Locks.abandoned_round(@root_lock, @key) is some(round) { _ = @sweep(round) }
}

// Returns how a member's round ended, or none if it hasn't. That's one read of the root, unless the
// round's dismissal has been abandoned, and then it can take as long as the whole of that.
pub fn Tree.outcome_after_takeover(self, id: MemberId, round: Round) -> Outcome? {
  if (try @news(id, round)) is :ended(outcome) { return outcome }
  @take_over_dismissal()
  if @news(id, round) is some(:ended(outcome)) { outcome } else { none }
}

// Carries a dismissal on. Returns true once the round has ended or broken, and false if it stops
// short, as it does at a group that a join has yet to make. Each step is safe to repeat, so any
// number of threads can do this at once.
fn Tree.sweep(self, round: Round, most_batches: Size = Size.largest()) -> Bool {
  claim before Locks.next_batch(_, _, asked) { asked == round }
  claim if result { last Locks.next_batch returned none }
  claim before Tree.settle_group(_, group, cutoff, entries, seat_count) {
    last Locks.next_batch returned some(batch)
      and (cutoff, seat_count) == (batch.cutoff, batch.seat_count)
      and entries == batch.entries_of(@width, group)
  }

  for _ in 0..most_batches {
    batch = Locks.next_batch(@root_lock, @key, round) else return true
    for group in reverse batch.first_group..batch.end_group {
      if not @settle_group(group, batch.cutoff, batch.entries_of(@width, group), batch.seat_count) {
        return false
      }
    }

    Locks.finish_batch(@root_lock, @key, round, batch.number)
  }

  false
}

// Dismisses a group's latecomers, sees its leavers out, and takes its report up. Returns false if
// there's no such group.
//
// A latecomer is dismissed by being made to leave. Arrivals don't pass the root, so its own group
// has to settle whether it's late: first that's given a cutoff, after which it takes no number from
// the member. Then the board records the dismissal, and only then is the group told of a departure,
// so the round can't end without the member's name.
fn Tree.settle_group(
  self,
  group: Size,
  cutoff: Cutoff,
  entries: [Occupant?],
  seat_count: Size,
) -> Bool {
  require entries.size <= @width

  // A member is only dismissed if its own group hadn't heard from it after taking the cutoff.
  claim before Locks.has_arrived(_, _, place, asked, id) {
    asked == cutoff.round
      and last Locks.cut_off(_, _, number, given) returned true
      and (number, given) == (group, cutoff)
      and place.group == group
      and any slot, held in entries { held?.id == id and place.slot == slot }
  }

  claim before Locks.dismiss(_, _, id, missed) {
    missed == cutoff.round
      and last Locks.has_arrived(_, _, _, _, asked) returned false
      and asked == id
  }

  // Only the member's own seat is vacated, and no seat is freed in any other way.
  claim before Tree.vacate(_, id, position) {
    position.round == cutoff.round
      and any slot, held in entries { held?.id == id and position.seat == group * @width + slot }
  }

  claim after Locks.dismiss(_, _, id) returned some(_) { Tree.vacate(_, id) called }
  claim never uses Locks.finish_leaving except [Tree.vacate]

  // If the group is then complete, its count goes to the group above, whoever completed it.
  claim result == (Locks.cut_off returned true)
  claim if result and group != root { Tree.pass_up(_, group, cutoff.round) called }
  claim before Tree.vacate { Tree.pass_up never called }

  round = cutoff.round
  if not Locks.cut_off(@lock(group), @key, group, cutoff) { return false }
  for slot, held in entries {
    entry = held else continue
    if not entry.is_leaving {
      if Locks.has_arrived(@lock(group), @key, Place { group, slot }, round, entry.id) { continue }
      if Locks.dismiss(@root_lock, @key, entry.id, round) is none { continue }
    }

    @vacate(entry.id, Position { round, seat: group * @width + slot, seat_count }, ThroughLocks {})
  }

  if group != root { @pass_up(group, round, ThroughLocks {}) }
  true
}
