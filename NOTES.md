# Notes

## Open questions about the spec
None.

## Rules that must always hold
1. A signal section never holds two trains.
2. Opposing trains are never on the shared track together.
3. A train enters the shared track only when it has room to clear the far end.
4. No train passes a red signal, breaks a speed limit, or speeds up or brakes harder than it can.
   Nor is it slower than it has to be, however finely the plan gives the gradients.
5. No service runs without its train: a return working waits for the train to come in, and is
   canceled with the service that would have brought it.
6. Every second of a delay has a cause, and the causes add up to the delay.
7. The report never says that the backlog clears while a train that others have made too late
   arrives after its own day's deadline.
8. Whenever cancellations are suggested, they clear every day's backlog.
9. No train is held for the turn of one that hasn't asked for the shared track, and every service
   arrives.
10. No report shows or suggests cancellations that break a commitment.
11. No ordinary train is admitted to the shared track while a train with priority is waiting at the
    other end.
12. Priority changes nothing in the report of a plan that has no `priority`.
13. The options in "To try it" cancel just the services that they name, break no commitment, and
    clear every day.
14. If one allowed cancellation would clear every day, the suggestion cancels no more services than
    it does.
15. When no order clears, the best one's suggestions cancel no more services than any other compared
    order's.

## Other rules
- Every train starts from rest at one station and stops at the other, with no calls between. The
  stations have a platform for every train, and a train has arrived when all of it is in.
- A train leaves when it's ready, even ahead of a late one that's booked before it. Ties go to the
  service that's written first.
- Room to clear the far end is a berth of the train's own: whole signal sections beyond the shared
  track, at least as long as the train, and behind the berths of the trains ahead. Those trains may
  still have to run through it.
- A train asks for a section at the last moment that saves it from braking. It counts as waiting for
  the shared track from when it first asks for it until it's admitted. Under every order, a train
  gives up its turn only to an opposing train that's waiting.
- If both ends first ask in the same second, the down train asked first. So it takes a free track
  even when it's the up train's turn, or the up train has priority.
- While a train of a kind that has `priority` is waiting, an ordinary train at the other end gives
  way to it, under every order and in the search for cancellations. There's no limit to how many it
  gives way to. A train with priority overtakes nothing, lends nothing to the trains ahead of it,
  and still waits for the changeover. With priority at both ends, the passing order decides.
- A group is counted from the last change of direction, including trains with priority and trains
  that nobody waited for.
- A speed limit holds until the tail has left it, and a gradient is averaged over the train. Rolling
  and air resistance aren't modeled separately. A driver brakes for the worst gradient within a
  second's travel.
- A plan is refused if a train couldn't start or stop on one of its gradients, or is too long ever
  to stand clear beyond the shared track.
- A return working runs the other way, departs later and uses the same kind of train.
- A cancellation reaches one round trip: the service and its return working. The train stays where
  it is and takes up its next service from there. So if a train works A, B, C and D, `--cancel B`
  takes B and C, but adding `--cancel A` takes A and B, and C runs.
- If no one cancellation would do, suggestions are chosen one at a time, since fewer of them are
  worth a longer search. The search can't be turned off.
- Suggestions start from what `--cancel` has left, so a suggested service's return working is the
  next one that its train still has.
- "To try it" names services by booked departure, and then as written. A name that starts with a
  dash is joined, as `--cancel=-X`.
- A train's last service may be canceled alone, unless a commitment forbids it. The report then says
  where the train is left.
- Commitments (`keep`, `gap` and `balance`) are judged against the plan as written, on all that
  `--cancel` and the suggestions take together, return workings included.
- Under `gap`, one of two like services that are booked for the same second may go, even at either
  end of a day.
- `priority` isn't a commitment, so it protects no service.
- A `gap`, a `balance` or a `priority` may name a kind of train that has no services. It then does
  nothing.
- A `--cancel` of an unknown service is reported ahead of a broken commitment.
- No suggested cancellation is needless: put any one back, with its return working, and some day
  fails.
- If a commitment forbids canceling a train that's in the way, the search tries the service that
  brings its train, which takes it as a return working. It gives up only when no such train can be
  removed either way, and no one allowed cancellation of any service would clear every day.
- Delay is measured on arrival. Slack in the booked running time is the only negative cause, and
  includes any second that's gained by rounding. An early train doesn't reduce the total delay, and
  a canceled one doesn't add to it.
- A wait at a signal is charged to the first of these that applies: the opposing train that will be
  last off the shared track, the train in the next section, the train with the last berth, the
  opposing train whose turn it is, and the changeover. A wait for the first section is all charged
  to the train that left just before.
- Time lost in getting back to speed is charged to whatever made the train brake.
- A service belongs to the day of its booked departure, however late it runs. Day 1 is everything
  before 27:00, day 2 starts at 27:00, day 3 at 51:00, and so on. Only days with services count.
- A day's deadline is its last booked departure, unless a `clear-by` replaces it. A `clear-by` is
  for the day of the last service booked to depart strictly before its time, or else for the first
  day. A second for the same day is a mistake, whose message names the day even in a plan of one
  day.
- Days and deadlines come from the plan as written. No cancellation changes them.
- The backlog fails to clear if any train that others have made more than `tolerance` late arrives
  after its own day's deadline. Long delays that are over by then lead to no cancellations.
- The report names days only if the plan has several. It then gives, in order, each day that has a
  backlog, and each day that fails or, if none does, every day's deadline.
- The best order is one whose backlog clears on every day, then the one with the least total delay,
  and then the one with the smaller groups. It and the suggestions are chosen once for the whole
  plan. Cancellations are listed only for the order that's shown.
- If no compared order clears, cancellations are sought under each, even with `--show`. If any are
  found, the best order is instead the one whose suggestions cancel the fewest services, then leave
  the least total delay, and then the one with the smaller groups.
- A backlog that won't clear is an answer and not an error, so the exit code is 0.
