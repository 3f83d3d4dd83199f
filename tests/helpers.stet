// Helpers for both the tests and the scripts in test/. Those that only tests use are in
// helpers.tests.

import barrier { Barrier, Member }

// The members are named m0, m1 and so on.
pub fn join_many(gate: Barrier, count: Size) -> List<Member> {
  List.filled_by(count, number => gate.join("m{number}"))
}

// Has each member arrive, and returns the different answers, which are "ok" or a failure's message.
pub fn arrive_all(edit members: [Member], value: Int) -> List<Text> {
  var answers = Set<Text>()
  for edit member in members {
    member.arrive(value) catch e {
      answers.add("{e}")
      continue
    }

    answers.add("ok")
  }

  answers.keys()
}
