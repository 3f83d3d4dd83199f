fn relay_of(seat_count: Size) -> Relay {
  var relay = Relay.new()
  _ = relay.end_round(0, seat_count)
  relay
}

// A waiter at this seat lines up, and may then give up.
data Step { seat: u8 where it < 40, gives_up: Bool }
type Seats = Int where 0 <= it <= 40

test "when a round ends, each follower is rung exactly once" (
  seat_count: Seats,
  steps: List<Step>,
) {
  var relay = relay_of(seat_count)
  for round in 1..3 {
    var followers = Map<Notify, Duty>(), leaders = List<Duty>()
    for step in steps {
      duty = relay.line_up(round, (step.seat + round) % (seat_count + 1), none)
      if step.gives_up {
        for _ in 0..2 { relay.withdraw(round, duty) }
      } else if duty is :follower(follower) {
        expect not followers.has(follower.bell)
        followers[follower.bell] = duty
      } else {
        leaders.push(duty)
      }
    }

    var due = relay.end_round(round, seat_count)?.list() else []
    for duty in leaders { due.push(relay.bells_for(round, duty)) }
    while due.pop() is some(bells) {
      for bell in bells.filter_map(bell => bell) {
        duty = followers.swap_remove(bell) else panic("a bell was rung that nobody sleeps on")
        due.push(relay.bells_for(round, duty))
      }
    }

    expect followers.is_empty()
  }
}

test "when everyone waits, each lane has one leader, and the leaders do all the ringing" {
  seat_count = each(1..40)
  var relay = relay_of(seat_count)
  duties = List.filled_by(seat_count, seat => relay.line_up(1, seat, none))
  expect duties.count(duty => duty is :leader(_)) == min(seat_count, lane_count)
  expect relay.end_round(1, seat_count) is none
}

test "the lanes shrink with the barrier" {
  var relay = relay_of(40)
  _ = relay.end_round(1, 8)
  duties = List.filled_by(8, seat => relay.line_up(2, seat, none))
  expect duties.count(duty => duty is :leader(_)) == lane_count
}

test "a member that waits twice in a round isn't taken for two on one thread" {
  var relay = relay_of(8)
  visit = Visit { round: 1, seat: 0, unit: tasks.current_unit() }
  for _ in 0..2 { expect not relay.shares_threads(visit) }
  expect relay.shares_threads(Visit { ..visit, seat: 1 })
}

test "a newcomer waits in a lane only if it can stand in for someone" {
  var relay = relay_of(8)
  expect relay.line_up(1, 8, none) is :outsider
  expect relay.line_up(1, 2, 3) is :follower(_)
  expect relay.line_up(1, 9, 3) is :leader(_)
}

test "a sleeper is still rung if another member already sleeps in its seat for the next round" {
  var relay = relay_of(40)
  first = relay.line_up(1, 0, none)
  :follower(second) = relay.line_up(1, 1, none) else panic("it isn't its lane's last waiter")
  _ = relay.end_round(1, 40)
  expect relay.line_up(2, 1, none) is :follower(_)
  expect relay.bells_for(1, first)[0] == second.bell
}
