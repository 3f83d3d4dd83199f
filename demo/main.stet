// Pickers work through an orchard a row at a time, each on a thread of their own. One goes home
// early, one is hired partway through, and one falls asleep.

import barrier { Barrier, Locks, Member }
import cores

data Picker { member: Member, baskets_per_row: Int, last_row: Int }

locked port Pickers = cores.Crew<Picker>

fn pick(picker: Picker) {
  var member = copy picker.member
  while member.round() <= picker.last_row {
    _ = member.arrive_and_wait(picker.baskets_per_row) catch e {
      Log.line("a picker stopped: {e}")
      return
    }
  }

  member.leave()
}

// The member joins before its thread starts, so the row that's under way is sure to wait for it.
fn hire(rows: Barrier, name: Str, baskets_per_row: Int, last_row: Int) {
  member = rows.join(name)
  if not Pickers.start(Picker { member, baskets_per_row, last_row }) {
    rows.break_with("couldn't start a thread for {name}")
  }
}

fn supervise(rows: Barrier) {
  var foreman = rows.join("the foreman")
  hire(rows, "Ann", baskets_per_row: 5, last_row: 9)
  hire(rows, "Bo", baskets_per_row: 3, last_row: 0)
  for row in 0..4 {
    if row == 2 { hire(rows, "Cy", baskets_per_row: 7, last_row: 9) }
    if row == 3 { _ = rows.join("Di") }  // Di never arrives.

    foreman.arrive(0)
    Console.print("row {row}: the foreman does the books meanwhile")
    baskets = foreman.wait(1s) catch barrier.Broken(reason) {
      Console.print("{reason}")
      return
    }

    Console.print("row {row}: {baskets} baskets")
  }
}

fn main() {
  with Locks = barrier.locks(), Pickers = cores.Crew<Picker>.new() {
    rows = Barrier.new()
    cores.with_threads(Pickers, () => supervise(rows), picker => pick(picker))
  }
}
