// How one member waits for a round to end. The relay gives it a part in waking the others, but
// that's only for speed: whoever is still waiting after a while listens for the barrier's own wake.

import tasks
import ./barrier { Locks, Release, was_told }
import ./board { Broken, Position }
import ./group { Round }
import ./hub { News }
import ./relay { Duty, Leader, ring }
import ./roster { MemberId }
import ./tree { Tree }

// Whoever is to ring a follower's bell may be stuck behind a task that's hogging its thread, so the
// follower only relies on it for this long.
pub const longest_nap = 10ms

// A watch lasts for about as long as lanes tend to differ, which grows with their length. It's
// counted in yields of about 0.1 microseconds, since reading a clock would need another grant.
const yields_per_watch = 300
const yields_per_seat = 50

// Hands a duty back, or carries it out, if its waiter stops waiting before it has an outcome.
unique type Post { tree: Tree, round: Round, duty: Duty } cleanup withdraw(tree, round, duty)

fn withdraw(tree: Tree, round: Round, duty: Duty) { ring(tree.withdraw(round, duty)) }

// What a member keeps from one wait to the next.
pub type Waiter { uses_relay: Bool = true }

pub fn Waiter.new() -> Waiter { Waiter {} }

// Returns the news of the member's round, or none if time runs out or the task is canceled first.
pub fn Waiter.wait(
  edit self,
  tree: Tree,
  id: MemberId,
  position: Position,
  timeout: Duration,
) -> News? {
  claim if succeeds and result is some(:ended(outcome)) {
    was_told(id, position.round, outcome.summary)
  }

  claim if fails Broken(_) {
    Locks.news failed or Locks.line_up failed or Locks.check failed
  }

  round = position.round
  if @uses_relay and relay.suits(position.seat_count) {
    match tree.line_up(id, position) {
      :told(news) => return news
      :shares_threads => @uses_relay = false
      :waiting(duty) => return tasks.limit_waits(timeout, () => {
        serve(tree, id, round, duty) else listen(tree, forever, () => tree.news(id, round))
      })
    }
  }

  listen(tree, timeout, () => tree.news(id, round))
}

// Waits in the way that a duty calls for. Returns none if it has to give the duty up.
fn serve(tree: Tree, id: MemberId, round: Round, duty: Duty) -> News? {
  claim if succeeds and result is some(:ended(outcome)) { was_told(id, round, outcome.summary) }
  claim if fails Broken(_) { Locks.check failed }

  post = Post { tree, round, duty }
  release = try match duty {
    :follower(follower) => {
      _ = follower.bell.wait(longest_nap)
      tree.check(id, round, duty)
    }

    :leader(leader) =>
      watch(tree, id, round, leader) else listen(tree, forever, () => tree.check(id, round, duty))
    :outsider => none
  }

  if release.news is :abandoned { return release.news }
  ring(release.bells)
  post.cancel_cleanup()
  release.news
}

// Sleeps on the barrier's key until `look` finds something.
fn listen<T: Owned, E>(tree: Tree, timeout: Duration, look: nonblocking fn() -> T? fails E) -> T?
    fails E {
  var found: T? = none
  _ = tree.key.wait_until(timeout, () => {
    found = look()
    found is not none
  })

  found
}

// Waits for a short time without sleeping, which saves a wake and keeps the processor from going
// idle.
fn watch(tree: Tree, id: MemberId, round: Round, leader: Leader) -> Release? {
  if not leader.may_watch { return none }

  // This watches for the wake, since looking at the round itself would get in the way of arrivals.
  var yields_left = yields_per_watch + yields_per_seat * (leader.lane.end - leader.lane.start)
  while yields_left > 0 and not tasks.is_canceled() {
    tasks.cancel_on_wake(tree.key, () => {
      yields_left -= 1
      while tasks.sleep(0s) is :woke and yields_left > 0 { yields_left -= 1 }
    })

    if tree.check(id, round, :leader(leader)) is some(release) { return release }
  }

  tree.note_missed_watch()
  none
}
