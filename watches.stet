// Decides whether a lane's leader may watch for its round's end, instead of going straight to
// sleep.
//
// Watching is wasted if rounds are long, or if the latecomers need the watcher's processor. So it's
// turned off once over half of the watches miss. Lanes also miss while they're settling on their
// processors, so at first that's only for a few turns, and it's longer each time.

// Each watch takes one strike away.
const strikes_per_miss = 2
const most_strikes = 24

const least_penalty = 16
const most_penalty = 16_384

// The penalty is how many turns watching will next be off for.
internal type Watches { strikes: Size = 0, turns_off: Size = 0, penalty: Size = least_penalty }

pub fn Watches.new() -> Watches { Watches {} }

pub fn Watches.allow(edit self) -> Bool {
  if @turns_off > 0 {
    @turns_off -= 1
    return false
  }

  if @strikes > 0 {
    @strikes -= 1
  } else if @penalty > least_penalty {
    @penalty -= @penalty / least_penalty
  }

  true
}

pub fn Watches.note_miss(edit self) {
  @strikes += strikes_per_miss
  if @strikes <= most_strikes { return }
  @strikes = most_strikes / 2
  @turns_off = @penalty
  @penalty = min(@penalty * 3 / 2, most_penalty)
}
