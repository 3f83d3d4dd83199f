// Runs the barrier's public calls beside the plainest barrier that has the same rules.

import barrier { Barrier, Broken, Locks, Member, Misuse, RoundReport, Timeout }
import random

with Locks = barrier.locks()

data Person { name: Text, last_arrival: Int = -1, has_left: Bool = false, missed: Int? = none }

// What one copy of a member remembers.
data Handle { person: Size, round: Int, has_arrived: Bool = false }

type Plain {
  quorum: Int?,
  people: List<Person> = [],
  round: Int = 0,
  sum: i128 = 0,
  count: Int = 0,
  reports: List<RoundReport> = [],
  broken: Broken? = none,
}

fn Plain.check_unbroken(self) {
  if @broken is some(reason) { fail reason }
}

fn Person.is_late(self, round: Int) -> Bool {
  not @has_left and @missed is none and @last_arrival < round
}

fn Plain.latecomers(self) -> List<Text> {
  @people.filter(person => person.is_late(@round)).map(person => person.name)
}

fn Plain.end_round_if_complete(edit self) {
  if not @latecomers().is_empty() { return }
  dismissed = @people.filter(person => person.missed == @round).map(person => person.name)
  @reports.push(RoundReport { round: @round, total: @sum, count: @count, dismissed })
  (@round, @sum, @count) = (@round + 1, 0, 0)
}

fn Plain.join(edit self, name: Str) -> Handle {
  @check_unbroken()
  @people.push(Person { name })
  Handle { person: @people.size - 1, round: @round }
}

fn Plain.leave(edit self, handle: Handle) {
  if @broken is not none or @people[handle.person].has_left { return }
  @people[handle.person].has_left = true
  if @people[handle.person].missed is not none { return }
  @end_round_if_complete()
}

fn Plain.replace(edit self, handle: Handle, name: Str) -> Handle {
  @check_unbroken()
  if @people[handle.person].has_left { fail Misuse.has_left }
  if @people[handle.person].missed is some(round) { fail Misuse.dismissed(round) }
  @people[handle.person].has_left = true
  @join(name)
}

fn Plain.arrive(edit self, edit handle: Handle, value: Int) {
  @check_unbroken()
  if @people[handle.person].has_left { fail Misuse.has_left }
  if @people[handle.person].missed is some(round) { fail Misuse.dismissed(round) }
  if handle.has_arrived and handle.round >= @round - 1 { fail Misuse.already_arrived }
  if @people[handle.person].last_arrival == @round { fail Misuse.already_arrived }
  @people[handle.person].last_arrival = @round
  handle = Handle { ..handle, round: @round, has_arrived: true }
  @sum += value
  @count += 1
  @end_round_if_complete()
}

fn Plain.poll(self, edit handle: Handle) -> RoundReport? {
  if not handle.has_arrived { fail Misuse.not_arrived }
  if handle.round == @round { @check_unbroken() }
  if @people[handle.person].has_left { fail Misuse.has_left }
  if handle.round == @round { return none }
  next = @people[handle.person].missed else @round
  if handle.round < next - 1 { fail Misuse.overtaken }
  handle = Handle { ..handle, round: next, has_arrived: false }
  @reports[handle.round - 1]
}

// There's only one task, so a wait that isn't over at once runs out of time.
fn Plain.wait(edit self, edit handle: Handle) -> RoundReport {
  if @poll(edit handle) is some(report) { return report }
  if @quorum is some(quorum) and @count >= quorum {
    round = @round
    for edit person in @people {
      if person.is_late(round) { person.missed = round }
    }

    @end_round_if_complete()
    return @poll(edit handle) else panic("the round has ended")
  }

  reason = Broken.timed_out(Timeout { round: @round, latecomers: @latecomers() })
  @broken = reason
  fail reason
}

fn answer(call: fn() -> i128? fails barrier.Canceled | Misuse | Broken) -> Text {
  result = call() catch e { return "failed: {e}" }
  if result is some(total) { "{total}" } else { "nothing" }
}

fn full_answer(call: fn() -> RoundReport? fails barrier.Canceled | Misuse | Broken) -> Text {
  report = (call() catch e { return "failed: {e}" }) else return "nothing"
  "round {report.round}: {report.total} from {report.count}, without {report.dismissed}"
}

type Pair { plain: Plain, members: List<Member> = [], handles: List<Handle> = [] }

fn Pair.join(edit self, gate: Barrier) {
  name = "m{@plain.people.size}"
  expect answer(() => {
    @members.push(gate.join(name))
    none
  })
    == answer(() => {
      @handles.push(@plain.join(name))
      none
    })
}

fn Pair.replace(edit self, index: Size) {
  name = "m{@plain.people.size}"
  expect answer(() => {
    @members.push(@members[index].replace(name))
    none
  })
    == answer(() => {
      @handles.push(@plain.replace(@handles[index], name))
      none
    })
}

fn Pair.arrive(edit self, index: Size, value: Int) {
  expect answer(() => {
    @members[index].arrive(value)
    none
  })
    == answer(() => {
      @plain.arrive(edit @handles[index], value)
      none
    })
}

fn Pair.poll(edit self, index: Size, wants_report: Bool) {
  if wants_report {
    expect full_answer(() => @members[index].poll_for_report())
      == full_answer(() => @plain.poll(edit @handles[index]))
  } else {
    expect answer(() => @members[index].poll())
      == answer(() => @plain.poll(edit @handles[index])?.total)
  }
}

fn Pair.wait(edit self, index: Size, timeout: Duration, wants_report: Bool) {
  if wants_report {
    expect full_answer(() => @members[index].wait_for_report(timeout))
      == full_answer(() => @plain.wait(edit @handles[index]))
  } else {
    expect answer(() => @members[index].wait(timeout))
      == answer(() => @plain.wait(edit @handles[index]).total)
  }
}

fn Pair.take_random_step(edit self, gate: Barrier, edit rng: random.Rng) {
  index = rng.below(@members.size)
  value = [0, 1, -7, Int.max_value(), Int.min_value()][rng.below(5)]
  wants_report = rng.below(2) == 0
  match rng.below(220) {
    0..=19 => @join(gate)
    20..=39 => {
      @members[index].leave()
      @plain.leave(@handles[index])
    }

    40..=49 => {
      @members.push(@members[index])
      @handles.push(@handles[index])
    }

    50..=99 => @arrive(index, value)
    100..=139 => @poll(index, wants_report)
    140..=169 => for each_one in 0..@members.size {
      @poll(each_one, wants_report)
      @arrive(each_one, value)
    }

    170 => {
      gate.break_with("stop")
      if @plain.broken is none { @plain.broken = :requested("stop") }
    }

    171 | 172 => @wait(index, [0s, 2ms, 5s][rng.below(3)], wants_report)
    173..=184 if @plain.quorum is not none => @wait(index, 0s, wants_report)
    200..=219 => @replace(index)
    else => if @handles[index].round < @plain.round { @wait(index, 5s, wants_report) }
  }
}

type SmallWidth = Int where 2 <= it <= 5
type Founders = Int where 1 <= it <= 30
type SmallQuorum = Int where 1 <= it <= 4

test "every call gives the plain barrier's answer" (seed: u32, width: SmallWidth, size: Founders) {
  compare_with_plain(seed, width, size, quorum: none)
}

test "with a quorum, every call gives the plain barrier's answer" (
  seed: u32,
  width: SmallWidth,
  size: Founders,
  quorum: SmallQuorum,
) {
  compare_with_plain(seed, width, size, quorum)
}

fn compare_with_plain(seed: u32, width: SmallWidth, size: Founders, quorum: barrier.Quorum?) {
  gate = Barrier.new(width, quorum)
  var rng = random.new(seed), pair = Pair { plain: Plain { quorum } }
  for _ in 0..size { pair.join(gate) }
  for _ in 0..120 {
    pair.take_random_step(gate, edit rng)
    expect pair.members.map(member => member.round()) == pair.handles.map(handle => handle.round)
    if pair.plain.broken is none {
      roll = gate.roll_call()
      expect roll.round == pair.plain.round and roll.latecomers() == pair.plain.latecomers()
    }
  }
}

test "whichever call brings a member in, it goes to the shallowest level that has room" (
  seed: u32,
  width: SmallWidth,
  size: Founders,
) {
  gate = Barrier.new(width, quorum: 1)
  var rng = random.new(seed), pair = Pair { plain: Plain { quorum: 1 } }
  for _ in 0..size { pair.join(gate) }
  for _ in 0..60 {
    people = pair.plain.people.size
    pair.take_random_step(gate, edit rng)
    if pair.plain.people.size == people { continue }

    // The root holds `width` members, and each level holds `width` times as many as the one above.
    var depths = gate.roll_call().members.map(member => member.depth)
    newcomer = depths.pop() else panic("it's a member")
    for level in 0..newcomer {
      expect depths.count(depth => depth == level) == Int(width).pow(level + 1)
    }
  }
}

// This doesn't consult the plain barrier, which could share a mistake.
test "an arrival is only refused for a reason that other calls bear out" (
  seed: u32,
  size: Founders,
) {
  gate = Barrier.new(2)
  var rng = random.new(seed), pair = Pair { plain: Plain { quorum: none } }
  for _ in 0..size { pair.join(gate) }
  for _ in 0..60 { pair.take_random_step(gate, edit rng) }
  for index, edit member in pair.members {
    expect_fair_answer_to_arrival(gate, edit member, "m{pair.handles[index].person}")
  }
}

fn expect_fair_answer_to_arrival(gate: Barrier, edit member: Member, name: Str) {
  roll = gate.roll_call() catch reason {
    expect member.arrive(1) fails Broken(told) and told == reason
    return
  }

  listed = roll.members.first_where(other => other.name == name)
  member.arrive(1) catch Misuse(misuse) {
    expect misuse == if listed is none { Misuse.has_left } else { Misuse.already_arrived }

    // If the round is waiting for it, then it only has to collect its last total first.
    if listed?.has_arrived == false {
      expect member.poll() is not none
      member.arrive(1)
    }
  }
}
