// The terms that the relay's claims use, and their lemmas.

part of relay

// Whether this is its current round, in which each lane's count is that of its sleepers. A lane is
// never all asleep, since its last waiter leads it.
pub spec fn Relay.is_in(self, round: Int) -> Bool {
  opaque

  (every berth in @berths {
    every slept in berth.sleeps_in { (slept else 0) <= round }
  })
    and (every seat in 0..@berths.size { seat < @seat_count or not @is_asleep(round, seat) })
    and every number, turnout in @turnouts {
      turnout.round <= round
        and @sleeper_count(round, number) < max(lane_size(number, @seat_count), 1)
        and @sleeper_count(round, number)
          == if turnout.round == round { turnout.waiters } else { 0 }
    }
}

spec fn Relay.is_asleep(self, round: Int, seat: Int) -> Bool {
  round >= 0
    and @berths.get(seat) is some(berth)
    and berth.sleeps_in[round % 2] is some(slept)
    and slept == round
}

spec fn Relay.sleeps_in_lane(self, round: Int, seat: Int, lane: Int) -> Bool {
  @is_asleep(round, seat) and lane_of(seat, @seat_count) == lane
}

spec fn Relay.sleeper_count(self, round: Int, lane: Int) -> Int {
  range_list(0, @seat_count).count(seat => @sleeps_in_lane(round, seat, lane))
}

spec fn lane_of(seat: Int, seat_count: Int) -> Int {
  opaque

  if seat_count > 0 { seat * lane_count / seat_count } else { 0 }
}

spec fn lane_size(lane: Int, seat_count: Int) -> Int {
  ((lane + 1) * seat_count).ceil_div(lane_count) - (lane * seat_count).ceil_div(lane_count)
}

spec fn Relay.has_leader(self, round: Int, lane: Int) -> Bool {
  @turnouts.get(lane) is some(turnout) and turnout.round == round and turnout.has_leader
}

spec fn Relay.rings(self, bells: Bells, seat: Int) -> Bool {
  @berths.get(seat) is some(berth) and bells.has(berth.bell)
}

// Whether a lane's sleepers are all reached, if these bells are rung and each follower does its
// duty.
spec fn Relay.reaches_all(self, round: Int, lane: Lane, bells: Bells) -> Bool {
  if not lane.is_short() { return @rings_first(round, lane.start, lane.end, bells) }
  @rings_every(round, lane.start, lane.end, bells)
    or @sleepers_among(round, lane.start, lane.end) > most_rung_at_once
}

spec fn Relay.is_served(self, round: Int, lane: Lane, lanes: LaneBells?) -> Bool {
  @has_leader(round, lane.number)
    or @sleeper_count(round, lane.number) == 0
    or (lanes is some(all)
      and all.get(lane.number) is some(bells)
      and @reaches_all(round, lane, bells))
}

spec fn Relay.rings_first(self, round: Int, start: Int, end: Int, bells: Bells) -> Bool {
  every seat in start..end {
    is_first = every earlier in start..seat { not @is_asleep(round, earlier) }
    if @is_asleep(round, seat) and is_first { @rings(bells, seat) }
  }
}

spec fn Relay.rings_every(self, round: Int, start: Int, end: Int, bells: Bells) -> Bool {
  every seat in start..end { not @is_asleep(round, seat) or @rings(bells, seat) }
}

spec fn Relay.sleepers_among(self, round: Int, start: Int, end: Int) -> Int {
  range_list(start, end).count(seat => @is_asleep(round, seat))
}

// So the exception in `reaches_all` never applies.
pub proof fn short_lane_fits_one_ring(relay: Relay, round: Round, number: Size) {
  require relay.is_in(round), number < lane_count

  spec lane = relay.lane(number)

  claim if lane.is_short() {
    relay.sleepers_among(round, lane.start, lane.end) <= most_rung_at_once
  }

  unfold relay.is_in(round)
  range_list_join(0, lane.start, relay.seat_count)
  range_list_join(lane.start, lane.end, relay.seat_count)
  count_same(
    range_list(lane.start, lane.end),
    seat => relay.is_asleep(round, seat),
    seat => relay.sleeps_in_lane(round, seat, number),
  )
}

proof fn sleepers_split(relay: Relay, round: Int, start: Int, middle: Int, end: Int) {
  require start <= middle <= end

  claim relay.sleepers_among(round, start, end) > relay.sleepers_among(round, start, middle)
    or every seat in middle..end { not relay.is_asleep(round, seat) }

  range_list_join(start, middle, end)
  count_range(range_list(middle, end), seat => relay.is_asleep(round, seat))
}

proof fn one_sleeper_differs(more: Relay, fewer: Relay, round: Int, seat: Int) {
  require more.seat_count == fewer.seat_count,
    0 <= seat < more.seat_count,
    not fewer.is_asleep(round, seat)
  require every at in 0..more.seat_count {
    more.is_asleep(round, at) == (at == seat or fewer.is_asleep(round, at))
  }

  claim every lane in 0..lane_count {
    more.sleeper_count(round, lane)
      == fewer.sleeper_count(round, lane) + Int(lane == lane_of(seat, more.seat_count))
  } by {
    count_differs_at(
      range_list(0, more.seat_count),
      seat,
      at => more.sleeps_in_lane(round, at, lane),
      at => fewer.sleeps_in_lane(round, at, lane),
    )
  }
}
