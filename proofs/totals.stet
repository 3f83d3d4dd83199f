// Why the total is exact. All that has been brought is either counted at the root, or held by one
// group that has yet to pass it up. So once the root's count is the whole count, nothing is held.

part of proved

// A group's count rises with each change, so its tallies that have the same count are the same.
spec fn precedes(earlier: Tally, later: Tally) -> Bool {
  earlier.count < later.count or earlier == later
}

spec fn Snapshot.held_count(self, number: Int) -> Int {
  @tally(number).count - @passed_up(number).count
}

spec fn Snapshot.held_numbers(self, number: Int) -> Int {
  @tally(number).numbers - @passed_up(number).numbers
}

spec fn Snapshot.held_sum(self, number: Int) -> Int { @tally(number).sum - @passed_up(number).sum }

spec fn Snapshot.adds_up_to(self, count: Int, numbers: Int, sum: Int) -> Bool {
  opaque

  (every number in 0..@groups.size {
    @passed_up(number).count >= 0 and precedes(@passed_up(number), @tally(number))
  })
    and range_list(0, @groups.size).sum(number => @held_count(number)) == count
    and range_list(0, @groups.size).sum(number => @held_numbers(number)) == numbers
    and range_list(0, @groups.size).sum(number => @held_sum(number)) == sum
}

// A report is of something that its group has counted in this round, or else it will be refused.
spec fn Snapshot.explains(self, sent: Sent) -> Bool {
  root < sent.from < @groups.size
    and sent.report.tally.count > 0
    and if sent.round == @round {
      precedes(sent.report.tally, @tally(sent.from))
    } else {
      sent.round < @round and @refuses_report(sent.from, sent.round, sent.report.tally.count)
    }
}

spec fn Snapshot.explains_all(self, reports: [Sent]) -> Bool {
  every sent in reports { @explains(sent) }
}

proof fn fresh_round_adds_up(now: Snapshot) {
  require now.is_fresh()

  claim now.adds_up_to(0, 0, 0)
}

proof fn member_adds_to_total(
  before: Snapshot,
  now: Snapshot,
  seat: Int,
  id: Int,
  value: Int?,
  count: Int,
  numbers: Int,
  sum: Int,
) {
  require before.adds_up_to(count, numbers, sum), now.has_counted_member(before, seat, id, value)

  claim now.adds_up_to(count + 1, numbers + Int(value is not none), sum + (value else 0))
  claim now.tally(group_of(now.width, seat)).count > 0

  groups = range_list(0, now.groups.size)
  at = group_of(now.width, seat)
  sum_differs_at(groups, at, number => now.held_count(number), number => before.held_count(number))
  sum_differs_at(
    groups,
    at,
    number => now.held_numbers(number),
    number => before.held_numbers(number),
  )
  sum_differs_at(groups, at, number => now.held_sum(number), number => before.held_sum(number))
}

proof fn report_keeps_total(
  before: Snapshot,
  now: Snapshot,
  from: Int,
  tally: Tally,
  count: Int,
  numbers: Int,
  sum: Int,
) {
  require before.adds_up_to(count, numbers, sum), now.has_counted_report(before, from, tally)
  require precedes(tally, before.tally(from))

  claim now.adds_up_to(count, numbers, sum)
  claim now.tally(group_of(now.width, from - 1)).count > 0

  size = now.groups.size
  above = group_of(now.width, from - 1)
  moving_keeps_sum(
    size,
    from,
    above,
    number => now.held_count(number),
    number => before.held_count(number),
  )
  moving_keeps_sum(
    size,
    from,
    above,
    number => now.held_numbers(number),
    number => before.held_numbers(number),
  )
  moving_keeps_sum(
    size,
    from,
    above,
    number => now.held_sum(number),
    number => before.held_sum(number),
  )
}

proof fn moving_keeps_sum(
  size: Int,
  from: Int,
  to: Int,
  now: fn(Int) -> Int,
  before: fn(Int) -> Int,
) {
  require 0 <= to < from < size, now(from) + now(to) == before(from) + before(to)
  require every at in 0..size { at == from or at == to or now(at) == before(at) }

  claim range_list(0, size).sum(now) == range_list(0, size).sum(before)

  sum_differs_at(range_list(0, size), from, now, at => if at == to { now(at) } else { before(at) })
  sum_differs_at(range_list(0, size), to, before, at => if at == to { now(at) } else { before(at) })
}

spec fn Snapshot.holds_nothing_back(self) -> Bool {
  every number in 1..@groups.size { @passed_up(number) == @tally(number) }
}

proof fn full_count_is_everything(now: Snapshot, count: Int, numbers: Int, sum: Int) {
  require now.groups.size > 0, now.adds_up_to(count, numbers, sum), now.tally(root).count >= count

  claim now.tally(root).count == count and now.tally(root).sum == sum and now.holds_nothing_back()
  claim now.tally(root).numbers == numbers

  root_precedes_total(now, now.groups.size)
}

proof fn root_precedes_total(now: Snapshot, end: Int) {
  require end > 0, every number in 0..end { precedes(now.passed_up(number), now.tally(number)) }

  spec count = range_list(0, end).sum(number => now.held_count(number))
  spec numbers = range_list(0, end).sum(number => now.held_numbers(number))
  spec sum = range_list(0, end).sum(number => now.held_sum(number))

  claim if every number in 1..end { now.passed_up(number) == now.tally(number) } {
    now.tally(root).count == count
      and now.tally(root).numbers == numbers
      and now.tally(root).sum == sum
  } else {
    now.tally(root).count < count
  }

  if end > 1 { root_precedes_total(now, end - 1) }
}

proof fn reports_expire(now: Snapshot, reports: [Sent]) {
  require now.is_tree(), now.holds_nothing_back(), now.explains_all(reports)

  claim now.next_round().explains_all(reports)
}
