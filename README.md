# singletrack

Runs a timetable through a stretch of railway that engineering works have reduced to one track.
Trains accelerate and brake second by second, under alternating and grouped passing orders. The
report compares the orders, and for the best one prints a time-distance chart, each delay with its
causes, how the delays spread, and what to cancel if the backlog won't clear.

    stet build -o tmp/singletrack
    tmp/singletrack examples/harden.plan
    tmp/singletrack examples/harden.plan --show 1         # the details for alternating
    tmp/singletrack examples/harden.plan --group 6        # alternating against groups of 6
    tmp/singletrack examples/harden.plan --cancel 6M70    # without a service and its return
    tmp/singletrack examples/harden.plan --width 40 --minutes 1    # another scale for the chart

It exits with 1 for a mistake in the plan, and 2 for a wrong option or a file that it can't read.

In the chart, time runs down the page. Here U waits at the end of the shared track until D is clear:

                 A1  A2   S1    S2  B2  B1
           Ash  ════╪═══╡─────┼────╞═══╪════  Bay
    08:00   D>  ⠙⠒⠒⠦⠤⢤⣀⣀⡀          ┊⣀⣀⡤⠤⠴⠒⠒⠋  <U
    08:02               ⠉⠉⠙⠒⠒⠤⠤⣄⣀⣀ ⢸⠁
    08:04               ┊       ⢀⣈⣉⠽⠓⠒⠲⠤⠤⣄⣀⡀
    08:06             ⢀⣀⣀⡤⠤⠴⠒⠒⠋⠉⠉  ┊       ⠘  D
    08:08  U+3  ⡤⠤⠒⠒⠊⠉⠉ ┊          ┊

## The plan

A plan has one statement on each line, and `#` starts a comment. Distances are measured from the
`from` station, and a `down` train runs away from it.

    from Ash
    to Bay

    # Signal sections in order, with a length and a line speed. The shared ones are next to each
    # other, with double track at both ends.
    section A1 1.2km 100km/h
    section S1 1500m 50mph shared
    section S2 1500m 50mph shared
    section B1 1.2km 100km/h

    gradient 1km 3km 1.2%          # a climb for down trains; elsewhere the line is level
    limit 2km 2.5km 30km/h         # a temporary speed limit
    limit 1.2km 1.3km 40km/h up    # one for a single direction

    # accel and brake are on the level. power is optional, and makes acceleration fall with speed.
    train local length=69m speed=120km/h accel=0.7m/s2 brake=0.7m/s2 power=5.5kW/t

    # returns names the service that the same train works next. late delays the start. Without
    # arrives, a service is booked for its running time when there are no works.
    service 2B01 down local 08:00 returns=2A02 late=4min
    service 2A02 up   local 08:15 arrives=08:21:30
    service 2B99 down local 32:00  # 08:00 on the second day

    # These are optional. The first three are shown with their defaults.
    turnaround 5min  # the least time between an arrival and its return working
    changeover 30s   # from a train clearing the shared track until an opposing one is admitted
    tolerance 10min  # the delay from other trains that counts as a backlog
    clear-by 33:00   # when the backlog has to be gone; by default, the last booked departure

## What's proved, and what isn't

**Proved,** whatever the passing order asks for:
- The interlocking never gives a signal section to two trains in the same direction, and never gives
  any of the shared track to opposing trains together.
- A train that it admits has a berth of its own beyond the far end, which is long enough.
- A train never moves past the spot where it was told to stop.
- Canceling a service removes it and its return working from its train's list, and nothing else.
  Each service that's left starts at the station where its train is.

**Checked on every run:** a delay's causes add up to the delay, and the suggested cancellations
clear the backlog. They come from a greedy search, so fewer might do.

**Only tested:** that trains are told to stop at the right signals and keep a section until their
tails have left it, that every service arrives, and the speed limits, acceleration, braking, turns,
turnarounds, the blame for each delay, the plan reader and the report. An independent audit checks
the safety rules and the physics on random plans, from where each train was in each second.
