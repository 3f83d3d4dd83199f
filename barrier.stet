// A reusable barrier for threads that come and go. In each round, every member arrives with a
// number, and can later collect the total of them all.

pub module

part stripe

import tasks { Notify }
import ./board { Outcome, Position, Succession, Summary }
import ./endings { Endings, ending_of }
import ./group { Arrival, Cutoff, Group, Report, Round }
import ./hub { Hub, News, Verdict, arrive_below_root }
import ./layout { Place, root }
import ./relay { Bells, Duty, LaneBells, Visit, no_bells }
import ./roster { Entry, MemberId, RollLine }
import ./sweep { Batch, Sweep }
import ./tree { Tree, wake_waiters }
import ./waiter { Waiter }

// The locks that all barriers keep their state behind. Provide them once, around the call that
// starts the threads, by `with Locks = barrier.locks() { … }`. A barrier only works under the
// `with` that it was made in.
pub locked port Locks = Stripe

// With groups of four, that's a lock for each group of the 256 threads that a program can start.
internal const lock_count = 64

// Each lock remembers how its last `endings_per_lock` dropped barriers ended, for members who have
// yet to ask. New barriers take the locks in turn.
pub fn locks(endings_per_lock: Size = 16) -> List<Stripe> {
  List.filled_by(lock_count, _ => Stripe { endings: Endings.new(endings_per_lock) })
}

// How many members a group holds, and how many groups it can have directly below it.
pub type Width = layout.Width

// How many members have to have brought a number for a round to go on without its latecomers. A
// member and its successor count as two.
pub type Quorum = tree.Quorum

pub type Broken = board.Broken
pub type Timeout = board.Timeout
pub type Misuse = board.Misuse
pub type RollCall = tree.RollCall
pub type Attendance = tree.Attendance

// How a round ended. `count` is how many numbers went into its total, and `dismissed` names the
// members who were dismissed from it, in the order in which they joined.
pub data RoundReport { round: Int, total: i128, count: Int, dismissed: List<Text> = [] }

// The waiting task was canceled, or passed a deadline of its own. The barrier is unharmed, the
// arrival still counts, and the member can wait again.
pub data Canceled {}

Canceled is Shown {
  fn text(self) -> Text { "the wait at the barrier was canceled" }
}

// Threads share a barrier by borrowing it. Dropping it frees its tree, and breaks it for any member
// that's still there. As with any break, an earlier reason or a finished round's total stands, for
// as long as `locks` remembers them.
pub unique type Barrier { tree: Tree } cleanup close(tree)

fn close(tree: Tree) { tree.close() }

// With a quorum, a wait that times out dismisses the latecomers and ends the round, if at least
// that many members have brought a number to it. Any other timeout breaks the barrier.
pub fn Barrier.new(width: Width = 4, quorum: Quorum? = none) -> Barrier uses Locks, tasks {
  Barrier { tree: Tree.open(width, quorum) }
}

// Adds a member to the round that's under way, which then can't end without it. So join all the
// members of a first round before any of them arrives. It never waits, so one that races a
// dismissal may already have been dismissed when it's returned.
pub fn Barrier.join(self, name: Str) -> Member fails Broken uses Locks, tasks {
  (id, position) = @tree.join(name)
  Member { tree: @tree, id, position, waiter: Waiter.new() }
}

// Returns the round that's under way and its members, and asks each one's group whether it has
// arrived. Others aren't held up meanwhile, so one who arrives during the call may be shown either
// way. One who's dismissed from that round is never shown as having arrived.
pub fn Barrier.roll_call(self) -> RollCall fails Broken uses Locks {
  claim if succeeds { last Tree.roll_call returned result }

  // A round whose dismissal was abandoned would show only some of its latecomers.
  @tree.take_over_dismissal()
  @tree.roll_call()
}

// Breaks the barrier for good. Every wait for a round that hasn't ended fails with this reason, as
// does every later arrival or join. If it's already broken, the first reason stands.
pub fn Barrier.break_with(self, reason: Str) uses Locks { @tree.break_with(:requested(reason)) }

// Refers to one member. It's a plain value, so a thread can be given a copy. Every copy is the same
// member, and only one of them can arrive in each round.
pub type Member {
  tree: Tree,
  id: MemberId,
  position: Position,
  has_arrived: Bool = false,
  waiter: Waiter,
}

// Returns the round that this copy last arrived in, or once it has the total, the next one.
pub fn Member.round(self) -> Int { @position.round }

// Announces that the member has finished its part of the round. It never waits for other members.
pub fn Member.arrive(edit self, value: Int) fails Misuse | Broken uses Locks, tasks {
  claim if succeeds { @tree.climbed_once(@position.seat) }

  // The tree is given this member's own number, once.
  claim before Tree.arrive(_, id, _, brought) { id == old @id and brought == value }
  claim if succeeds { Tree.arrive.calls.size == 1 and Tree.arrive returned _ }

  @position = @tree.arrive(@id, @next_position(), value) catch Misuse.dismissed(round) {
    // Its thread may join again at once, and that round has to be out of the way.
    @tree.take_over_dismissal()
    fail Misuse.dismissed(round)
  }

  @has_arrived = true
}

// Returns where the member is to arrive, as far as this copy knows.
inline fn Member.next_position(self) -> Position {
  if not @has_arrived and @position.has_seat() { return @position }

  // It has to collect its last total first, unless another copy has been through a later round.
  known = @tree.position(@id)
  if @has_arrived and known.round <= @position.round + 1 { fail Misuse.already_arrived }
  known
}

// Collects the total of the round that the member has arrived in, or returns none if that hasn't
// ended. The total is exact, even if it doesn't fit in an Int.
pub fn Member.poll(edit self) -> i128? fails Misuse | Broken uses Locks {
  claim if succeeds and result is some(total) {
    last Member.poll_for_summary returned some(summary) and total == summary.total
  }

  (try @poll_for_summary()).total
}

// Like `poll`, but collects the round's report in place of its total.
pub fn Member.poll_for_report(edit self) -> RoundReport? fails Misuse | Broken uses Locks {
  claim if succeeds and result is some(report) {
    last Member.poll_for_summary returned some(summary)
      and report == report_of(old @position.round, summary)
  }

  round = @position.round
  report_of(round, try @poll_for_summary())
}

fn report_of(round: Round, summary: Summary) -> RoundReport {
  claim (result.round, result.total, result.count) == (round, summary.total, summary.numbers)
  claim if summary.dismissed is some(names) {
    result.dismissed == names.value
  } else {
    result.dismissed.is_empty()
  }

  RoundReport {
    round,
    total: summary.total,
    count: summary.numbers,
    dismissed: summary.dismissed_names(),
  }
}

fn Member.poll_for_summary(edit self) -> Summary? {
  claim if succeeds and result is some(summary) { was_told(old @id, old @position.round, summary) }

  if not @has_arrived { fail Misuse.not_arrived }
  @collect(try @tree.outcome_after_takeover(@id, @position.round))
}

// Whether the root has given this summary, when asked about this member and round.
internal spec fn was_told(id: MemberId, round: Round, summary: Summary) -> Bool {
  (any Locks.news(_, _, asker, asked) returned found {
    asker == id
      and asked == round
      and found is some(:ended(outcome))
      and identical(outcome.summary, summary)
  })
    or (any Locks.check(_, _, asker, asked, _) returned found {
      asker == id
        and asked == round
        and found is some(release)
        and release.news is :ended(outcome)
        and identical(outcome.summary, summary)
    })
    or any Locks.line_up(_, _, asker, position) returned turn {
      asker == id
        and position.round == round
        and turn is :told(:ended(outcome))
        and identical(outcome.summary, summary)
    }
}

fn Member.collect(edit self, outcome: Outcome) -> Summary {
  @position = outcome.next
  @has_arrived = false
  outcome.summary
}

// Waits for the round that the member has arrived in to end, and collects its total. If `timeout`
// runs out first, the latecomers are dismissed if the barrier has a quorum and that's met.
// Otherwise it breaks, and the reason names them. To give up without doing either, call this inside
// `tasks.limit_waits`, or use `poll`.
pub fn Member.wait(edit self, timeout: Duration = forever) -> i128 fails Canceled | Misuse | Broken
    uses Locks, tasks {
  claim Member.wait_for_summary.calls.size == 1
  claim never uses Locks except [Member.wait_for_summary]
  claim if succeeds {
    last Member.wait_for_summary returned summary and result == summary.total
  }

  @wait_for_summary(timeout).total
}

// Like `wait`, but collects the round's report in place of its total.
pub fn Member.wait_for_report(edit self, timeout: Duration = forever) -> RoundReport
    fails Canceled | Misuse | Broken uses Locks, tasks {
  claim Member.wait_for_summary.calls.size == 1
  claim never uses Locks except [Member.wait_for_summary]
  claim if succeeds {
    last Member.wait_for_summary returned summary
      and result == report_of(old @position.round, summary)
  }

  round = @position.round
  report_of(round, @wait_for_summary(timeout))
}

inline fn Member.wait_for_summary(edit self, timeout: Duration) -> Summary {
  // Until its time runs out, or it takes over a dismissal, it only locks the root, and only three
  // times to change anything there.
  claim never uses Locks except [
    Locks.line_up,
    Locks.withdraw,
    Locks.note_missed_watch,
    Locks.check,
    Locks.news,
    Tree.time_out,
    Tree.take_over_dismissal,
  ]
  claim Locks.line_up.calls.size <= 1
  claim if succeeds { Locks.withdraw.calls.size <= 1 }
  claim Locks.note_missed_watch.calls.size <= 1

  claim if succeeds { was_told(old @id, old @position.round, result) }

  // Only a question about a particular round can fail it as broken, since its round may have ended
  // before the break.
  claim if fails Broken(_) {
    Locks.news failed or Locks.line_up failed or Locks.check failed
  }

  if not @has_arrived { fail Misuse.not_arrived }

  // One who finds a dismissal abandoned goes on as if its own time had run out.
  if tasks.may_wait() and @waiter.wait(@tree, @id, @position, timeout) is some(:ended(outcome)) {
    return @collect(outcome)
  }

  if tasks.is_canceled() {
    // A thread that fails with `Broken` often cancels the others. This still gives them the reason.
    _ = @tree.news(@id, @position.round)
    fail Canceled {}
  }

  @tree.time_out(@id, @position.round)
  @poll_for_summary() else panic("a round that has timed out has either ended or broken")
}

// Crosses the barrier in one call, for a member that has nothing to do meanwhile.
pub fn Member.arrive_and_wait(edit self, value: Int, timeout: Duration = forever) -> i128
    fails Canceled | Misuse | Broken uses Locks, tasks {
  // A whole crossing takes the locks of one arrival and one wait.
  claim Member.arrive.calls.size == 1 and Member.wait.calls.size <= 1
  claim never uses Locks except [Member.arrive, Member.wait]

  @arrive(value)
  @wait(timeout)
}

// Takes the member out of the barrier, so that no round waits for it any more. If it has arrived in
// this round, its number still counts. Any thread can do this, and doing it again does nothing.
// It doesn't wake a copy of the member that's waiting, and nor does `replace`.
pub fn Member.leave(self) uses Locks, tasks {
  // A latecomer that an abandoned dismissal has yet to reach would otherwise escape its report.
  @tree.take_over_dismissal()
  @tree.leave(@id)
}

// Makes the member leave, and returns a new one. That has its seat, unless a shallower group has
// room. The round that's under way waits for this successor, even if the old member had arrived.
// Any thread can do this, and if several try, all but one fail with `has_left`. It never waits for
// other members.
pub fn Member.replace(self, name: Str) -> Member fails Misuse | Broken uses Locks, tasks {
  claim before Tree.replace(_, id, named) { id == @id and named == name }
  claim Tree.replace.calls.size == 1
  claim if succeeds {
    last Tree.replace returned given
      and given == (result.id, result.position)
      and not result.has_arrived
  }

  // A latecomer that an abandoned dismissal has yet to reach would otherwise get a successor.
  @tree.take_over_dismissal()
  (id, position) = @tree.replace(@id, name)
  Member { tree: @tree, id, position, waiter: Waiter.new() }
}
