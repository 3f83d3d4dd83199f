// What one lock guards: some of the groups of every barrier, and the boards of the barriers whose
// roots are among them. Each method runs under that lock, which its first argument picks.

part of barrier

// A member's arrival at its group, or a complete group's at the one above it.
internal data Arrival { place: Place, token: Token, round: Round, value: i128 }

internal type Verdict =
  | refused
  | counted
  // It was its group's last, so the group's subtotal has to be taken up, under the group's token.
  | completed(Token, i128)
  // It was the root's last, so the waiters have to be woken.
  | ended_round

// A group, and the token that it has in the group above.
type Node { group: Group, token: Token }

// A barrier's key is also what its members wait on.
pub port type Stripe {
  nodes: Map<(Notify, Size), Node> = Map(),
  boards: Map<Notify, Board> = Map(),
  barriers_made: Size = 0,
}

// Crossing takes one lock at a time.

internal fn Stripe.arrive(edit self, _lock: Int, key: Notify, arrival: Arrival) -> Verdict {
  Arrival { place, token, round, value } = arrival
  edit node = @nodes.get((key, place.group)) else return :refused
  if not node.group.arrive(place.slot, token, round, value) { return :refused }

  subtotal = node.group.subtotal(round) else return :counted
  if place.group != root { return :completed(node.token, subtotal) }
  @root_board(key).end_round(subtotal)
  :ended_round
}

internal fn Stripe.position(self, _lock: Int, key: Notify, id: Token) -> Position
    fails Misuse | Broken uses nothing {
  @board(key).position(id)
}

internal fn Stripe.total(self, _lock: Int, key: Notify, id: Token, round: Round) -> i128?
    fails Misuse | Broken uses nothing {
  @board(key).total(id, round)
}

// The rest are steps of changes that hold every lock.

internal fn Stripe.count_barrier(edit self, _lock: Int) -> Size {
  @barriers_made += 1
  @barriers_made
}

internal fn Stripe.add_board(edit self, _lock: Int, key: Notify) { @boards[key] = Board.new() }

// Returns how many members the barrier had.
internal fn Stripe.remove_board(edit self, _lock: Int, key: Notify) -> Size? uses tasks {
  removed = try @boards.swap_remove(key)
  key.wake_all()
  removed.roster.seats.size
}

// Returns how many members the barrier has, or none if it was already broken.
internal fn Stripe.break_with(edit self, _lock: Int, key: Notify, take reason: Broken) -> Size?
    uses tasks {
  edit current = try @boards.get(key)
  if not current.break_with(reason) { return none }
  key.wake_all()
  current.roster.seats.size
}

// Returns the round that's under way, and the members in the order of their seats.
internal fn Stripe.members(self, _lock: Int, key: Notify) -> (Round, List<Entry>) fails Broken
    uses nothing {
  current = @board(key)
  current.check_unbroken()
  (current.round, current.roster.seats)
}

internal fn Stripe.has_arrived(self, _lock: Int, key: Notify, place: Place, round: Round) -> Bool
    uses nothing {
  @node(key, place.group).group.slots[place.slot] is some(occupant) and occupant.due > round
}

internal fn Stripe.admit(edit self, _lock: Int, key: Notify, name: Str) -> (Token, Position)
    fails Broken {
  @board(key).admit(name)
}

internal fn Stripe.dismiss(edit self, _lock: Int, key: Notify, id: Token) -> Vacancy? {
  edit current = try @boards.get(key)
  current.dismiss(id)
}

internal fn Stripe.new_token(edit self, _lock: Int, key: Notify) -> Token {
  @root_board(key).new_token()
}

internal fn Stripe.keep_contribution(edit self, _lock: Int, key: Notify, value: i128) {
  @root_board(key).keep_contribution(value)
}

internal fn Stripe.add_group(edit self, _lock: Int, key: Notify, group: Size, take counter: Group) {
  @nodes[(key, group)] = Node { group: counter, token: 0 }
}

internal fn Stripe.remove_group(edit self, _lock: Int, key: Notify, group: Size) {
  _ = @nodes.swap_remove((key, group))
}

internal fn Stripe.exchange(
  edit self,
  _lock: Int,
  key: Notify,
  place: Place,
  round: Round,
  incoming: Occupant?,
) -> Occupant? {
  @node(key, place.group).group.exchange(place.slot, round, incoming)
}

// Gives a group a new token, and returns what its slot in the group above should now hold.
internal fn Stripe.renew(
  edit self,
  _lock: Int,
  key: Notify,
  group: Size,
  round: Round,
  token: Token,
) -> Occupant {
  edit node = @node(key, group)
  node.token = token
  subtotal = node.group.subtotal(round) else return Occupant { token, due: round }
  Occupant { token, due: round + 1, value: subtotal }
}

internal fn Stripe.end_round_if_complete(edit self, _lock: Int, key: Notify, round: Round)
    uses tasks {
  subtotal = @node(key, root).group.subtotal(round) else return
  @root_board(key).end_round(subtotal)
  key.wake_all()
}

fn Stripe.root_board(self, key: Notify) -> edit Board {
  @boards.get(key) else panic("a tree that has a root has a board")
}

fn Stripe.board(self, key: Notify) -> edit Board fails Broken {
  @boards.get(key) else fail Broken.closed
}

fn Stripe.node(self, key: Notify, group: Size) -> edit Node {
  @nodes.get((key, group)) else panic("every seat's group is in the tree")
}
