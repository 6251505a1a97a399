import server/scenarios
import ./delays { Cause, Ledger }
import ./main { part_of, with_plan }
import ./samples { meeting_and_return }

fn delayed(service: Size, charges: [(Cause, Int)]) -> Run {
  var ledger = Ledger()
  for (cause, seconds) in charges { ledger.charge(cause, seconds) }
  Run { service, departed: 0, admitted: 0, positions: [], delay: ledger.total(), ledger }
}

// Service 0 is the latest, but by its own fault. Service 4's largest single charge is from 1, but
// it loses more to 3 in all.
test "the trace starts at the worst knock-on delay, and follows each service's largest cause" {
  runs: List<Run> = [
    delayed(0, [(:late_start, 900)]),
    delayed(1, []),
    delayed(2, [(:following(1), 5)]),
    delayed(3, [(:inbound(0), 10), (:opposing(1), 40), (:opposing(2), 20)]),
    delayed(4, [(:inbound(1), 60), (:opposing(3), 50), (:changeover(3), 30), (:following(2), 10)]),
    delayed(5, [(:following(4), 100)]),
  ]

  expect worst_chain(Outcome { group: 1, runs })
    == [Link { culprit: 1, victim: 3, seconds: 40 }, Link { culprit: 3, victim: 4, seconds: 80 }]
}

test "a delay is traced through the trains that passed it on" with scenarios {
  with_plan(meeting_and_return, () => {
    expect part_of("plan", "HOW") == """
      HOW DELAYS SPREAD (alternating)
      Service  Received  Passed on  To
      D              0s      3m20s  U 3m20s
      U           3m20s      2m49s  R 2m49s
      The worst knock-on delay, traced back to its start:
        D cost U 3m20s
      """
  })
}

test "the trace follows a delay onto a return working" with scenarios {
  with_plan("{meeting_and_return}\nturnaround 10min", () => {
    expect part_of("plan", "HOW").ends_with("start:\n  D cost U 3m20s\n  U cost R 7m49s")
  })
}
