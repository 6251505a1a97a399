# Notes

## Open questions about the spec
- **What is "room to clear the far end"?** Taken as a berth of the train's own: whole signal
  sections beyond the shared track, at least as long as the train, and behind the berths of the
  trains ahead. Those trains may still have to run through it. Asking for empty track all the way
  would forbid a group from following each other through.
- **When has a backlog failed to clear?** Taken as: a train that other trains have made more than
  `tolerance` late arrives after `clear-by`. The plan can set both.
- **How far does a cancellation reach?** Taken as one round trip: the service and its return
  working. The train stays where it is and takes up its next service from there.
- **Does alternating wait for a train that isn't there?** Taken as no. An order only decides between
  trains that are at both ends of the shared track.

## Rules that must always hold
1. A signal section never holds two trains.
2. Opposing trains are never on the shared track together.
3. A train enters the shared track only when it has room to clear the far end.
4. No train passes a red signal, breaks a speed limit, or speeds up or brakes harder than it can.
5. No service runs without its train: a return working waits for the train to come in, and is
   canceled with the service that would have brought it.
6. Every second of a delay has a cause, and the causes add up to the delay.
7. The suggested cancellations do clear the backlog.

## Other rules
