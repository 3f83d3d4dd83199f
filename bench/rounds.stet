// Times a simulation that works in rounds, with the odd change of membership.
//
//   rounds [THREADS ROUNDS]

import barrier { Barrier, Locks }
import cores

data WrongTotal { round: Int, total: i128 }
data Usage {}

Usage is Shown {
  fn text(self) -> Text { "usage: rounds [THREADS ROUNDS]" }
}

fn scramble(number: Int) -> u64 {
  mixed = u64.wrap(number) *% 0x9e37_79b9_7f4a_7c15
  ((mixed ^ (mixed >> 29)) *% 0xbf58_476d_1ce4_e5b9) >> 32
}

// Takes from no time to about 3 microseconds.
fn work(seed: u64) -> u64 {
  var state = seed
  for _ in 0..Int(seed % 1500) { state = (state ^ (state >> 31)) *% 0x94d0_49bb_1331_11eb }
  state
}

// In about one round in twenty, returns the thread that has a newcomer join and its member leave.
fn rejoiner_in(round: Int, threads: Size) -> Int? {
  draw = Int(scramble(round))
  if draw % 20 == 0 { draw / 20 % threads } else { none }
}

fn simulate_rounds(threads: Size, rounds: Size) {
  gate = Barrier.new()
  members = List.filled_by(threads, thread => gate.join("t{thread}"))
  start = Clock.monotonic()
  cores.each(threads, thread => {
    var member = copy members[thread], results: u64 = 0
    for round in 0..rounds {
      if rejoiner_in(round, threads) == thread {
        // The newcomer joins first, or the round could end without it.
        newcomer = gate.join("t{thread} from round {round}")
        member.leave()
        member = copy newcomer
      }

      member.arrive(round + thread)
      results ^= work(scramble(round * threads + thread))
      total = member.wait(10s)
      if total != threads * round + threads * (threads - 1) / 2 { fail WrongTotal { round, total } }
    }

    // Using the results keeps the compiler from dropping the work.
    if results == 1 { Log.line("what a coincidence") }
  })

  nanos = (Clock.monotonic() - start).micros() * 1000 / rounds
  Log.line("{threads} threads, {rounds} rounds: {nanos} ns a round")
}

fn main() {
  sizes: List<(Size, Size)> = match Env.args().map(arg => Size.of(arg.to_int() else 0) else 0) {
    [] => [(4, 1_000_000), (16, 100_000), (64, 20_000), (256, 5000)]
    [threads, rounds] if 1 <= threads <= 256 and rounds > 0 => [(threads, rounds)]
    else => fail Usage {}
  }

  with Locks = barrier.locks() {
    for (threads, rounds) in sizes { simulate_rounds(threads, rounds) }
  }
}
