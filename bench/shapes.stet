// Times loads that are unlike the one in rounds.stet, to catch a change that only suits that one.

import barrier { Barrier, Locks }
import cores
import tasks

fn work(seed: Int, micros: Int) {
  var state = u64.wrap(seed) | 1
  for _ in 0..micros * 500 { state = (state ^ (state >> 31)) *% 0x94d0_49bb_1331_11eb }
  if state == 0 { panic("this only keeps the compiler from dropping the work") }
}

// Each thread runs `tasks_each` members, which work for up to `micros` before each arrival.
fn time(threads: Size, tasks_each: Size, micros: Size, rounds: Size) {
  gate = Barrier.new()
  members = List.filled_by(threads * tasks_each, number => gate.join("m{number}"))
  start = Clock.monotonic()
  cores.each(threads, thread => tasks.each_index(tasks_each, task => {
    number = task * threads + thread
    var member = copy members[number]
    for round in 0..rounds {
      work(round, (round * 7919 + number * 104_729) % (micros + 1))
      _ = member.arrive_and_wait(1, 60s)
    }
  }))

  nanos = (Clock.monotonic() - start).micros() * 1000 / rounds
  Console.print("{threads} threads of {tasks_each}, up to {micros} us of work: {nanos} ns a round")
}

fn main() {
  with Locks = barrier.locks() {
    time(threads: 1, tasks_each: 1, micros: 0, rounds: 1_000_000)
    time(threads: 2, tasks_each: 1, micros: 0, rounds: 300_000)
    time(threads: 16, tasks_each: 1, micros: 500, rounds: 300)
    time(threads: 64, tasks_each: 1, micros: 3000, rounds: 20)
    time(threads: 1, tasks_each: 100, micros: 0, rounds: 10_000)
    time(threads: 4, tasks_each: 25, micros: 0, rounds: 5000)
    time(threads: 4, tasks_each: 25, micros: 200, rounds: 100)
    time(threads: 4, tasks_each: 1000, micros: 0, rounds: 100)
  }
}
