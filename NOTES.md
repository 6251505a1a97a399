# Notes

## Open questions about the spec
- **What is "room to clear the far end"?** Taken as a berth of the train's own: whole signal
  sections beyond the shared track, at least as long as the train, and behind the berths of the
  trains ahead. Those trains may still have to run through it. Asking for empty track all the way
  would forbid a group from following each other through.
- **When has a backlog failed to clear?** Taken as: a train that other trains have made more than
  `tolerance` late arrives after `clear-by`. The plan can set both. So long delays earlier in the
  day lead to no cancellations if they're over by then. With the default `clear-by`, that goes for
  a whole Saturday that runs hours late. The alternative is a deadline for each day.
- **How far does a cancellation reach?** Taken as one round trip: the service and its return
  working. The train stays where it is and takes up its next service from there. So if a train works
  A, B, C and D, `--cancel B` takes B and C, but adding `--cancel A` takes A and B, and C runs.
  The alternative is for every named service to take its return working, which can strand a train.
- **Does alternating wait for a train that isn't there?** Taken as: only for one that has been given
  the section before the shared track. If that section is long, the track can stand empty: at 15 km,
  a train loses 15 minutes to one that it wouldn't have delayed. The alternative is to wait only for
  a train that has had to ask for the shared track.
- **Are fewer cancellations worth a longer search?** Taken as yes, so they're chosen one at a time.
  Choosing several at once is two or three times as quick, but can cancel a third more services.

## Rules that must always hold
1. A signal section never holds two trains.
2. Opposing trains are never on the shared track together.
3. A train enters the shared track only when it has room to clear the far end.
4. No train passes a red signal, breaks a speed limit, or speeds up or brakes harder than it can.
   Nor is it slower than it has to be, however finely the plan gives the gradients.
5. No service runs without its train: a return working waits for the train to come in, and is
   canceled with the service that would have brought it.
6. Every second of a delay has a cause, and the causes add up to the delay.
7. The suggested cancellations do clear the backlog.

## Other rules
- Every train starts from rest at one station and stops at the other, with no calls between. The
  stations have a platform for every train, and a train has arrived when all of it is in.
- A train leaves when it's ready, even ahead of a late one that's booked before it. Ties go to the
  service that's written first, and the very first tie for the shared track goes to the down train.
- A train asks for a section at the last moment that saves it from braking. It counts as waiting for
  the shared track once it has been given the section before it.
- A group is counted from the last change of direction, including trains that nobody waited for.
- A speed limit holds until the tail has left it, and a gradient is averaged over the train. Rolling
  and air resistance aren't modeled separately. A driver brakes for the worst gradient within a
  second's travel.
- A plan is refused if a train couldn't start or stop on one of its gradients, or is too long ever
  to stand clear beyond the shared track.
- A return working runs the other way, departs later and uses the same kind of train.
- Suggestions start from what `--cancel` has left, so a suggested service's return working is the
  next one that its train still has.
- A train's last service may be canceled alone. The report then says where the train is left.
- Delay is measured on arrival. Slack in the booked running time is the only negative cause, and
  includes any second that's gained by rounding. An early train doesn't reduce the total delay, and
  a canceled one doesn't add to it.
- A wait at a signal is charged to the first of these that applies: the opposing train that will be
  last off the shared track, the train in the next section, the train with the last berth, the
  opposing train whose turn it is, and the changeover. A wait for the first section is all charged
  to the train that left just before.
- Time lost in getting back to speed is charged to whatever made the train brake.
- The best order is one whose backlog clears, then the one with the least total delay, and then the
  one with the smaller groups. Cancellations are suggested only for the order that's shown.
- A backlog that won't clear is an answer and not an error, so the exit code is 0.
