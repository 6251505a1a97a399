# Notes

## Rules that must always hold
1. A signal section never holds two trains.
2. Opposing trains are never on the shared track together.
3. A train enters the shared track only when it has room to clear the far end.
4. No train passes a red signal, breaks a speed limit, or speeds up or brakes harder than it can.
   Nor is it slower than it has to be, however finely the plan gives the gradients.
5. No service runs without its train: a return working waits for the train to come in, and is
   canceled with the service that would have brought it.
6. No train gives way to one that hasn't asked for the shared track, and every service arrives.
7. No ordinary train is admitted to the shared track while a train with priority is waiting at the
   other end.
8. Every second of a delay has a cause, and the causes add up to the delay.
9. The report never says that the backlog clears while a train that others have made too late
   arrives after its own day's deadline.
10. No report shows or suggests cancellations that break a commitment. Those that it suggests clear
    every day. The options in "To try it" do both too, and cancel just the services that they name.
11. If one allowed cancellation would clear every day, the suggestion cancels no more services than
    it does.
12. When no order clears, the best one's suggestions cancel no more services than any other compared
    order's.

## Other rules
These are the ones that neither SPEC.md nor README.md gives.

### Reading a plan
- A plan is refused if a train couldn't start or stop on one of its gradients, or is too long ever
  to stand clear beyond the shared track.
- A return working runs the other way, departs later and uses the same kind of train.
- A `gap`, a `balance` or a `priority` may name a kind of train that has no services. It then does
  nothing.
- The message for a day's second `clear-by` names the day, even in a plan of one day.
- Only one mistake is reported. A statement that's wrong by itself comes first, and then a mistake
  in the line, the priorities, the services, the return workings, the deadlines and the commitments,
  in that order. After those comes a `--cancel` of an unknown service, and then a broken commitment.

### Running the trains
- Every train starts from rest at one station and stops at the other, with no calls between. The
  stations have a platform for every train, and a train has arrived when all of it is in.
- A train leaves when it's ready, even ahead of a late one that's booked before it. Ties go to the
  service that's written first.
- Room to clear the far end is a berth of the train's own: whole signal sections beyond the shared
  track, at least as long as the train, and behind the berths of the trains ahead.
- A group is counted from the last change of direction, including trains that nobody waited for.
- A speed limit holds until the tail has left it, and a gradient is averaged over the train. Rolling
  and air resistance aren't modeled separately. A driver brakes for the worst gradient within a
  second's travel.

### Delays
- Delay is measured on arrival. Slack in the booked running time is the only negative cause, and
  includes any second that's gained by rounding. An early train doesn't reduce the total delay, and
  a canceled one doesn't add to it.
- A wait at a signal is charged to the first of these that applies: the opposing train that will be
  last off the shared track, the train in the next section, the train with the last berth, the
  opposing train whose turn it is, and the changeover. A wait for the first section is all charged
  to the train that left just before.
- Time lost in getting back to speed is charged to whatever made the train brake.
- A report of several days gives, in order, each day that has a backlog, and each day that fails or,
  if none does, every day's deadline. A report of one day doesn't name it.

### Cancellations
- A cancellation reaches one round trip: the service and its return working. The train stays where
  it is and takes up its next service from there. So if a train works A, B, C and D, `--cancel B`
  takes B and C, but adding `--cancel A` takes A and B, and C runs.
- Suggestions start from what `--cancel` has left, so a suggested service's return working is the
  next one that its train still has.
- Under `gap`, one of two like services that are booked for the same second may go, even at either
  end of a day.
- If a commitment forbids canceling a train that's in the way, the search tries the service that
  brings its train, which takes it as a return working.
- "To try it" names services by booked departure, and then as written. A name that starts with a
  dash is joined, as `--cancel=-X`.
