# singletrack

Runs a timetable through a stretch of railway that engineering works have reduced to one track.
Trains accelerate and brake second by second, under alternating and grouped passing orders. The
report compares the orders, and for the best one prints a time-distance chart, each delay with its
causes, how the delays spread, and what to cancel if the backlog won't clear.

    stet build -o tmp/singletrack
    tmp/singletrack examples/harden.plan
    tmp/singletrack examples/harden.plan --show 1         # the details for alternating
    tmp/singletrack examples/harden.plan --group 6        # alternating against groups of 6
    tmp/singletrack examples/harden.plan --cancel 6M70    # without a service and its return
    tmp/singletrack examples/harden.plan --width 40 --minutes 1    # another scale for the chart

Each suggestion is found by trying the timetable many times over, starting with once for each
service. **A crowded plan can take minutes,** and nothing prints until the search ends. If no
compared order clears, it's made for each of them: on four cores, two days with 270 services and 60
to 80 cancellations take about a minute. `--group` compares fewer orders, and so takes less time.

It exits with 1 for a mistake in the plan, 2 for a wrong option, a `--cancel` that breaks a
commitment or a file that it can't read, and 3 if it can't write the report.

A train asks for the shared track at the last moment that saves it from braking, and counts as
waiting from then on. Under every order, a train gives up its turn only to one that's waiting.

In the chart, time runs down the page. Here U waits at the end of the shared track until D is clear:

                 A1  A2   S1    S2  B2  B1
           Ash  ════╪═══╡─────┼────╞═══╪════  Bay
    08:00   D>  ⠙⠒⠒⠦⠤⢤⣀⣀⡀          ┊⣀⣀⡤⠤⠴⠒⠒⠋  <U
    08:02               ⠉⠉⠙⠒⠒⠤⠤⣄⣀⣀ ⢸⠁
    08:04               ┊       ⢀⣈⣉⠽⠓⠒⠲⠤⠤⣄⣀⡀
    08:06             ⢀⣀⣀⡤⠤⠴⠒⠒⠋⠉⠉  ┊       ⠈  D
    08:08  U+3  ⡤⠤⠒⠒⠊⠉⠉ ┊          ┊

## The plan

A plan has one statement on each line, and `#` starts a comment. Distances are measured from the
`from` station, and a `down` train runs away from it.

    from Ash
    to Bay

    # Signal sections in order, with a length and a line speed. The shared ones are next to each
    # other, with double track at both ends.
    section A1 1.2km 100km/h
    section S1 1500m 50mph shared
    section S2 1500m 50mph shared
    section B1 1.2km 100km/h

    gradient 1km 3km 1.2%          # a climb for down trains; elsewhere the line is level
    limit 2km 2.5km 30km/h         # a temporary speed limit
    limit 1.2km 1.3km 40km/h up    # one for a single direction

    # accel and brake are on the level. power is optional, and makes acceleration fall with speed.
    train local length=69m speed=120km/h accel=0.7m/s2 brake=0.7m/s2 power=5.5kW/t

    # returns names the service that the same train works next. late delays the start. Without
    # arrives, a service is booked for its running time when there are no works.
    service 2B01 down local 08:00 returns=2A02 late=4min
    service 2A02 up   local 08:15 arrives=08:21:30
    service 2B99 down local 32:00  # 08:00 on the second day

    # These are optional. The first three are shown with their defaults.
    turnaround 5min  # the least time between an arrival and its return working
    changeover 30s   # from a train clearing the shared track until an opposing one is admitted
    tolerance 10min  # the delay from other trains that counts as a backlog
    clear-by 33:00   # when a day's backlog has to be gone; by default, its last booked departure

## Priority

    priority express  # a kind of train; this may stand anywhere in the plan, once for a kind

While a train of that kind is waiting for the shared track, an ordinary train at the other end gives
way to it, under every order and in the search for cancellations. So it may go after its own
direction's group is full, or cut the other's short. It counts in a group like any other train. If
the trains at both ends have priority, the passing order decides between them.

It holds nobody up until it asks, and within a second the down train still asks first. It overtakes
nothing, lends no priority to the trains ahead of it, and still waits for the changeover. `priority`
isn't a commitment, so it doesn't protect a service from being canceled.

## Days and deadlines

A service belongs to the day of its booked departure, however late it runs. Day 1 is everything
before 27:00, day 2 starts at 27:00, day 3 at 51:00, and so on. Only days with services count. The
backlog fails to clear if any train that others have made more than `tolerance` late arrives after
its own day's deadline. Slack in a booking can absorb knock-on delay, so a train counts only if its
delay and its knock-on delay are both over `tolerance`. If a plan has several days, the report names
them:

    day 1 clears at 08:08:56, day 2 overruns to 32:08:56

A day's deadline is its last booked departure, unless a `clear-by` replaces it. No cancellation
changes it. You can give one `clear-by` for each day, in any order. It's for the day of the last
service booked to depart strictly before its time, or for the first day if there's none. So a
deadline can be as late as the next day's first departure, but a later `clear-by` is for that day.

## Commitments

These statements limit what may be canceled. Each may stand anywhere in the plan, once for a name.

    keep 2A16        # this service isn't canceled, by name or as a return working
    gap local 30min  # no cancellation leaves more than this between two locals
    balance stone    # each stone train ends every day where the plan as written leaves it

Under `gap`, a service may go only if others of the same kind, direction and day still run at or
before it and at or after it, booked to depart at most that far apart. So each day's first and last
stay. A longer gap in the plan as written is no mistake. Under `balance`, a train's last service
can't go alone, nor can a round trip that spans two days.

Commitments are judged on all that `--cancel` and the suggestions take together, return workings
included. If `--cancel` breaks any, there's no report, and the first in the plan is named.

There may be no way to clear every day, and the report then says that none was found. **The search
can also miss a way that needs several cancellations.** It doesn't give up while one more could
remove a train that fails its deadline, or one whose delay reached such a train.

## Suggested cancellations

If one allowed cancellation (a service, with any return working) would clear every day, just one is
suggested. Of those that would do, it's the one that cancels the fewest services, then leaves the
least total delay, then is booked first, and then is written first. **If no one cancellation would
do, the suggestions may not be the fewest,** since they're then chosen one at a time.

If none of the compared orders clears, the report adds this table:

    WITH CANCELLATIONS
    Order         Canceled  Total delay
    alternating          1        6m41s
    groups of 2  not found

It counts the suggested services, with their return workings but not those of `--cancel`, and gives
the delay that's left. `--show` lists any row's suggestions. Of the orders with cancellations found,
the best cancels the fewest, then leaves the least delay, and then has the smaller groups. If there
are none, it's the one with the least total delay. The chart and the delays still show the timetable
before the suggestions.

A report that suggests cancellations ends with the options that run them. Use those in place of your
own `--show` and `--cancel`, since adding to your own can bring a canceled service back:

    To try it, use --show 1 --cancel 2A04 --cancel 2B11 --cancel 2A12

They name every service that your `--cancel` and the suggestions take, with the return workings.
Names aren't quoted for the shell.

## What's proved, and what isn't

The proofs start from the plan once it has been read, and stop short of the printed report.

**Proved of where the trains are,** in every second and under every passing order (src/safety.stet):
- No part of a train is in a signal section with another train in the same direction.
- Opposing trains are never on the shared track together.
- A train on the shared track has a place of its own to stand beyond the far end. It and all the
  trains ahead of it would fit there, even if the far station took none of them. Those trains may
  still have to pass through its place, so it can be stopped on the shared track behind them.
- A train never runs beyond the sections that it has been given, except into the far station, and it
  keeps each one until its tail has left.

That a train's brakes could make each stop, and that it stays on the line until all of it is in the
station, are only tested.

**Proved of signals and turns:**
- Turns and changeovers aside, a train is refused a section only if a safety rule forbids it.
  Sections are freed behind a train's tail, and the places to stand move up when a train arrives.
- A train gives up its turn only to an opposing one that's waiting.
- An ordinary train is refused the shared track while a train with priority is waiting at the other
  end. A train with priority gives up its turn only while another with priority is waiting there.

It's only tested that each of these steps is taken at the right time, that a train counts as waiting
from when it asks until it's admitted, and that a waiting train ever goes, even with priority.

**Proved of deadlines:**
- Each service's day and each day's deadline are worked out as described above. A `clear-by` is
  refused if its day already has one, and only then.
- No `clear-by` brings a day's deadline forward to its first departure or earlier, unless it's the
  plan's first day.
- A backlog is judged to clear exactly when no train that others have made more than `tolerance`
  late arrives after the deadline. That holds for each day and for the whole plan. Looking up the
  right day's deadline for a train, and working out who delayed it, are only tested.

**Proved of cancellations:**
- Canceling removes each named service and its return working, keeps the other services in order,
  and lists just those that went. A return working that's named along with its service takes
  nothing more. Each service that's left starts at the station where its train is.
- Each commitment is judged as described above. The orders aren't compared if `--cancel` breaks any,
  and the one that's picked out is the first that's broken.
- While a `gap` is kept, every service of that kind either stays, or has one like it that's booked
  that day, no earlier and within the gap. The trains may run further apart than they're booked.
- While a `balance` is kept, a train of that kind that has finished its services is where the plan
  would have left it.
- The search never reports that it found nothing for a plan with no commitment.
- If one allowed cancellation would clear every day, the search doesn't come up empty, and its
  suggestion cancels no more services than that one does.
- When no compared order clears, the best one's suggestions cancel no more services than any
  other's. It has suggestions if any of them has.

These are about the list of services that are left. That just those services are then run is only
tested.

**Checked on every run:**
- A delay's causes add up to the delay, though what's left over goes to the booked running time.
- Cancellations are only suggested if the search's own run clears every day's backlog under the same
  passing order, and the services that are left keep every commitment.

**Also only tested:**
- Speed limits, acceleration, braking, and that every service arrives. An independent audit checks
  these on random plans, from where each train was in each second, and also that no lost time hides
  in the booked running time.
- That a train is no slower than it has to be. On random lines, a clear run has to be within a few
  seconds of the textbook's (src/textbook.tests), and the same however the gradients are split up.
- Whose turn it is, changeovers, turnarounds and which train is blamed. On random plans, every run
  has to equal that of a slow, plain signaler (src/model.tests). How a restart's lost time is
  charged is tested by examples.
- That canceling the suggested services gives the run that the search found, and that some day fails
  if any one of those cancellations is taken back.
- That just one cancellation is suggested if one would do, and which of equally small ones it is.
- That the options in "To try it" cancel just the services that they name, keep every commitment and
  clear every day. On random plans, they're given back to the command.
- That the search gives up no sooner than is described under Commitments.
- That no cancellation changes a deadline.
- The plan reader, including which service returns as which and which kinds have priority, the
  rest of the choice of the best order, and the report.
