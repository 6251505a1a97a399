# singletrack

When engineering works close one of a railway's two tracks, trains in both directions have to share
the other. This command shows a planner what that does to the timetable, which order to pass the
trains in, and what to cancel if the backlog of late trains won't clear. It works that out by
running every train second by second, with its own acceleration and braking.

## An example

You describe the line, the trains and the timetable in a plan. This one is examples/first.plan. A
`down` train runs from Ash to Bay, and the train that works U1 comes back as D3.

    from Ash
    to Bay

    section A 2km 100km/h
    section S 3km 80km/h shared  # Only one track is open here.
    section B 2km 100km/h

    train local length=69m  speed=120km/h accel=0.7m/s2  brake=0.7m/s2
    train stone length=520m speed=75km/h  accel=0.22m/s2 brake=0.35m/s2

    service D1 down stone 08:00
    service U1 up   local 08:02 returns=D3
    service D2 down local 08:04
    service U2 up   local 08:08
    service D3 down local 08:15

    tolerance 2min

Build the command, and give it the plan:

    stet build -o tmp/singletrack
    tmp/singletrack examples/first.plan --group 2 --width 40

The report begins by comparing the passing orders. When trains are waiting at both ends,
*alternating* lets one through each way in turn, and *groups of 2* lets two through.

    Ash to Bay: 7km, with one track from 2km to 5km, and 5 services

    PASSING ORDERS
    Order        Late trains  Total delay  Worst  Backlog
    alternating            3        8m27s  3m29s  overruns to 08:15:56  <- best
    groups of 2            4       18m45s  7m05s  overruns to 08:24:51

    WITH CANCELLATIONS
    Order        Canceled  Total delay
    alternating         1        1m08s
    groups of 2         1        1m08s

The *backlog* is the trains that others have made more than `tolerance` late. It has to be gone by
the day's last booked departure, at 08:15. Neither order manages that, so the second table shows
what each would have to cancel, and the delay that would be left.

The rest of the report is about the best order. In its chart, time runs down the page. An upright
stroke is a train that's standing still, as D2 is at 08:06 while U1 comes through.

    TIME AND DISTANCE (alternating)
    The shared track is between the ┊ lines. > and < are departures, and +N is minutes late.
                          A             S             B
                Ash  ═══════════╡────────────────╞═══════════  Bay
    08:00       D1>  ⠙⠒⠦⠤⠤⣄⣀⣀⣀  ┊                ┊
    08:02                    ⠈⠉⠉⠉⠓⠒⠒⠲⠤⠤⠤⣄⣀⣀⣀     ⢀⡠⠤⠤⠤⠴⠒⠒⠒⠒⠋⠉  <U1
    08:04       D2>  ⠉⠙⠒⠒⠒⠒⠦⠤⠤⠤⢄⡀          ⠈⠉⠉⠉⠑⢒⣺⠒⠦⠤⠤⢤⣀⣀⣀⡀
    08:06                       ⡇ ⣀⣀⣀⣠⠤⠤⠤⠴⠒⠒⠒⠊⠉⠉⠉┊        ⠉⠉⠹  D1
    08:08      U1+2  ⡤⠤⠤⠤⠖⠒⠒⠒⠒⠉⠉⠻⠭⠥⠤⣀⣀⣀⣀         ⢀⡠⠤⠤⠤⠴⠒⠒⠒⠒⠋⠉  <U2
    08:10                       ┊      ⠈⠉⠉⠉⠙⠒⠒⠒⠦⠤⣼⠤⢄⣀⣀⣀⣀⡀
    08:12                       ┊  ⣀⣀⣀⣠⠤⠤⠤⠴⠒⠒⠒⠊⠉⠉⠁      ⠉⠉⠉⠉⠓  D2+3
    08:14  U2+2 D3>  ⣤⢤⣤⣤⣤⣔⡒⠒⠒⠒⠋⠉⠉⠉⠁             ┊
    08:16                  ⠉⠉⠉⠉⠉⠓⠒⠒⠲⠤⠤⠤⢤⣀⣀⣀⡀     ┊
    08:18                       ┊          ⠈⠉⠉⠉⠓⠒⠒⠒⠦⠤⠤⠤⠤⣀⣀⣀⣀⡀
    08:20                       ┊                ┊          ⠉  D3

Next come each delay with its causes, and the trains that passed delay on to others.

    DELAYS (alternating)
    Service  From  Booked    Left      Due       Arrived   Delay  Causes
    D1       Ash   08:00:00  08:00:00  08:07:18  08:07:18     0s
    U1       Bay   08:02:00  08:02:00  08:07:23  08:09:48  2m25s   1m55s  opposing D1
                                                                     30s  changeover after D1
    D2       Ash   08:04:00  08:04:00  08:09:23  08:12:52  3m29s     16s  following D1
                                                                     11s  no room to clear behind D1
                                                                   2m32s  opposing U1
                                                                     30s  changeover after U1
    U2       Bay   08:08:00  08:08:00  08:13:23  08:15:56  2m33s   2m03s  opposing D2
                                                                     30s  changeover after D2
    D3       Ash   08:15:00  08:15:00  08:20:23  08:20:23     0s

    HOW DELAYS SPREAD (alternating)
    Service  Received  Passed on  To
    D1             0s      2m52s  U1 2m25s, D2 27s
    U1          2m25s      3m02s  D2 3m02s
    D2          3m29s      2m33s  U2 2m33s
    The worst knock-on delay, traced back to its start:
      D1 cost U1 2m25s
      U1 cost D2 3m02s

The report ends with what to cancel, and the options that run the timetable that way.

    SUGGESTED CANCELLATIONS (alternating)
    The backlog won't clear: 1 train arrives after 08:15:00 with delay and knock-on delay both over 2m00s.
      Cancel D1 (08:00 from Ash), which has no return working, so its train is left at Ash.
    With 1 service canceled it clears, and the total delay goes from 8m27s to 1m08s.
    To try it, use --show 1 --cancel D1

Run the command again with those options:

    tmp/singletrack examples/first.plan --group 2 --show 1 --cancel D1

Now there's no backlog under either order:

    PASSING ORDERS
    Order        Late trains  Total delay  Worst  Backlog
    alternating            2        1m08s  1m04s  none     <- best
    groups of 2            2        1m08s  1m04s  none

For a larger example, with gradients and speed limits, try examples/harden.plan.

## Options and exit codes

| Option | What it does |
|-|-|
| `--group N` | Compares alternating with groups of N, in place of 2, 3 and 4. It can be repeated. |
| `--show N` | Gives the details for groups of N, in place of the best order. 1 is alternating. |
| `--cancel SERVICE` | Leaves out a service and its return working. It can be repeated. |
| `--width N` | Draws the line N columns wide, from 20 to 1000. The default is 64. |
| `--minutes N` | Draws N minutes in each row, from 1 to 1440. The default is 2. |

| Exit code | What it means |
|-|-|
| 0 | The report was printed, even if the backlog won't clear. |
| 1 | The plan has a mistake. |
| 2 | An option is wrong, a `--cancel` breaks a commitment, or the file can't be read. |
| 3 | The report couldn't be written. |

## Writing a plan

A plan has one statement on each line, and `#` starts a comment. Distances are measured from the
`from` station, and a `down` train runs away from it.

    from Ash
    to Bay

    # Signal sections in order, with a length and a line speed. The shared ones are next to each
    # other, with double track at both ends.
    section A1 1.2km 100km/h
    section S1 1500m 50mph shared
    section S2 1500m 50mph shared
    section B1 1.2km 100km/h

    gradient 1km 3km 1.2%          # a climb for down trains; elsewhere the line is level
    limit 2km 2.5km 30km/h         # a temporary speed limit
    limit 1.2km 1.3km 40km/h up    # one for a single direction

    # accel and brake are on the level. power is optional, and makes acceleration fall with speed.
    train local length=69m speed=120km/h accel=0.7m/s2 brake=0.7m/s2 power=5.5kW/t

    # returns names the service that the same train works next. late delays the start. Without
    # arrives, a service is booked for its running time when there are no works.
    service 2B01 down local 08:00 returns=2A02 late=4min
    service 2A02 up   local 08:15 arrives=08:21:30
    service 2B99 down local 32:00  # 08:00 on the second day

    # These are optional. The first three are shown with their defaults.
    turnaround 5min  # the least time between an arrival and its return working
    changeover 30s   # from a train clearing the shared track until an opposing one is admitted
    tolerance 10min  # the delay from other trains that counts as a backlog
    clear-by 33:00   # when a day's backlog has to be gone; by default, its last booked departure

### Days and deadlines

A service belongs to the day of its booked departure, however late it runs. Day 1 is everything
before 27:00, day 2 starts at 27:00, day 3 at 51:00, and so on. Only days with services count. The
backlog fails to clear if any train that others have made more than `tolerance` late arrives after
its own day's deadline. Slack in a booking can absorb knock-on delay, so a train counts only if its
delay and its knock-on delay are both over `tolerance`. If a plan has several days, the report names
them:

    day 1 clears at 08:08:56, day 2 overruns to 32:08:56

A day's deadline is its last booked departure, unless a `clear-by` replaces it. No cancellation
changes it. You can give one `clear-by` for each day, in any order. It's for the day of the last
service booked to depart strictly before its time, or for the first day if there's none. So a
deadline can be as late as the next day's first departure, but a later `clear-by` is for that day.

### Priority

    priority express  # a kind of train; this may stand anywhere in the plan, once for a kind

While a train of that kind is waiting for the shared track, an ordinary train at the other end gives
way to it, under every order and in the search for cancellations. So it may go after its own
direction's group is full, or cut the other's short. It counts in a group like any other train. If
the trains at both ends have priority, the passing order decides between them.

Nobody gives way to it until it asks, and within a second the down train still asks first. It
overtakes nothing, lends no priority to the trains ahead of it, and still waits for the changeover.
`priority` isn't a commitment, so it doesn't protect a service from being canceled.

### Commitments

These statements limit what may be canceled. Each may stand anywhere in the plan, once for a name.

    keep 2A16        # this service isn't canceled, by name or as a return working
    gap local 30min  # no cancellation leaves more than this between two locals
    balance stone    # each stone train ends every day where the plan as written leaves it

Under `gap`, a service may go only if others of the same kind, direction and day still run at or
before it and at or after it, booked to depart at most that far apart. So each day's first and last
stay. A longer gap in the plan as written is no mistake. Under `balance`, a train's last service
can't go alone, nor can a round trip that spans two days.

Commitments are judged against the plan as written, on all that `--cancel` and the suggestions take
together, return workings included. If `--cancel` breaks any, there's no report, and the first in
the plan is named.

## How it decides

### Whose turn it is

A train asks for each section at the last moment that saves it from braking. It counts as waiting
from when it first asks for the shared track until it's admitted. Under every order, a train gives
up its turn only to an opposing one that's waiting. If both ends first ask in the same second, the
down train asked first, so it takes a free track even when it's the up train's turn.

### The best order

One order is chosen for the whole plan. If any of the compared orders clears every day, the best is
the one of those with the least total delay.

If none does, cancellations are sought under each, even with `--show`, and the report adds the table
WITH CANCELLATIONS. It counts the suggested services, with their return workings but not those of
`--cancel`, or says "not found". The best order is then the one that cancels the fewest, and of
those, the one that leaves the least delay. If none were found for any order, it's the one with the
least total delay.

A tie always goes to the smaller groups.

### What to cancel

Cancellations are listed for the order that's shown, and one list clears every day. The chart and
the delays still show the timetable before them. A train's last service has no return working, so it
may go alone unless a commitment forbids that, and the report then says where the train is left.

If one allowed cancellation (a service, with any return working) would clear every day, just one is
suggested. Of those that would do, it's the one that cancels the fewest services, then leaves the
least total delay, then is booked first, and then is written first. Otherwise they're chosen one at
a time, and any that turns out to be needless is put back. The commitments may leave no way to clear
every day, and the report then says that none was found.

The options after "To try it" name every service that your `--cancel` and the suggestions take, with
the return workings. Use them in place of your own `--show` and `--cancel`, since adding to your own
can bring a canceled service back. Names aren't quoted for the shell.

## Limits

- **A crowded plan can take minutes.** Each suggestion is found by trying the timetable many times
  over, starting with once for each service. The search can't be turned off, and nothing prints
  until it ends. If no compared order clears, it's made for each of them: on four cores, two days
  with 270 services and 60 to 80 cancellations take about a minute. `--group` compares fewer orders,
  and so takes less time.
- **If no one cancellation would do, the suggestions may not be the fewest.**
- **With commitments, the search can miss a way that needs several cancellations,** even in a small
  plan. It doesn't give up while one more could remove a train that fails its deadline, or one whose
  delay reached such a train.
- **A long delay that's over by the deadline leads to no cancellation.** There's no limit to how
  many trains with priority an ordinary one gives way to, so it can be hours late while the backlog
  clears.
- **`gap` goes by booked times.** Trains may run further apart than that, even where the plan says
  that one will start `late`.
- **A train can be stopped on the shared track.** It enters only when it has a place of its own to
  stand beyond the far end, but a slow train ahead may still have to pass through that place.

## What's proved, and what's only tested

The compiler proves some rules for every plan. The proofs start from the plan once it has been read,
and stop short of the printed report. So **reading the plan and writing the report are only
tested,** including which service returns as which, and which kinds of train have priority.

### Safety

These are proved for every second, under every passing order (src/safety.stet):
- No part of a train is in a signal section with another train in the same direction.
- Opposing trains are never on the shared track together.
- A train on the shared track would fit beyond the far end with all the trains ahead of it, even if
  the far station took none of them.
- A train never runs beyond the sections that it has been given, except into the far station, and it
  keeps each one until its tail has left.

It's only tested that a train's brakes could make each stop, and that it stays on the line until all
of it is in the station.

### Signals and turns

These are proved:
- Turns and changeovers aside, a train is refused a section only if a safety rule forbids it.
- Sections are freed behind a train's tail, and the places to stand move up when a train arrives.
- A train gives up its turn only to an opposing one that's waiting.
- An ordinary train is refused the shared track while a train with priority is waiting at the other
  end. A train with priority gives up its turn only while another with priority is waiting there.

It's only tested that each of those steps is taken at the right time, that a train counts as waiting
from when it asks until it's admitted, and that every service arrives, even with priority. So are
whose turn it is, changeovers and turnarounds. On random plans, every run has to equal that of a
slow, plain signaler (src/model.tests).

### Motion and delays

Every run checks that a delay's causes add up to the delay, though what's left over goes to the
booked running time. The rest is only tested:
- An independent audit of random plans checks speed limits, acceleration and braking, and that no
  lost time hides in the booked running time (src/audit.tests).
- A train is no slower than it has to be. On random lines, a clear run has to be within a few
  seconds of the textbook's (src/textbook.tests), and the same however the gradients are split up.
- The slow signaler has to blame the same trains. How a restart's lost time is charged is tested by
  examples.

### Deadlines

These are proved:
- Each service's day and each day's deadline are worked out as described above.
- A `clear-by` is refused just if its day already has one. None brings a day's deadline forward to
  its first departure or earlier, unless it's the plan's first day.
- A backlog is judged to clear exactly when no train that others have made more than `tolerance`
  late arrives after the deadline. That holds for each day and for the whole plan.

Looking up the right day's deadline for a train and working out who delayed it are only tested. So
is the rule that no cancellation changes a deadline.

### Canceling, and commitments

These are proved of the list of services that are left:
- Canceling removes each named service and its return working, keeps the others in order, and lists
  just those that went. A return working that's named along with its service takes nothing more.
- Each service that's left starts at the station where its train is.
- Each commitment is judged as described above. If `--cancel` breaks any, the orders aren't
  compared, and the first that's broken is picked out.
- While a `gap` is kept, every service of that kind either stays, or has one like it that's booked
  that day, no earlier and within the gap.
- While a `balance` is kept, a train of that kind that has finished its services is where the plan
  would have left it.

It's only tested that just those services are then run.

### Suggestions and the best order

These are proved:
- The search never reports that it found nothing for a plan with no commitment.
- If one allowed cancellation would clear every day, the search doesn't come up empty, and its
  suggestion cancels no more services than that one does.
- When no compared order clears, the best one's suggestions cancel no more services than any
  other's. It has suggestions if any of them has.

Every run checks that the search's own run of its suggestions clears every day under the same
passing order, and that the services that are left keep every commitment. The rest is only tested:
- Canceling the suggested services gives the run that the search found, and some day fails if any
  one of those cancellations is put back.
- Just one cancellation is suggested if one would do, and ties go as described above.
- The search gives up no sooner than is described under Limits.
- The rest of the choice of the best order is as described above.
- The options in "To try it" cancel just the services that they name, keep every commitment and
  clear every day. On random plans, they're given back to the command.
