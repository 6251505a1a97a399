# Reviews

The owner has since settled every question below. README.md and NOTES.md say what holds today.

## 2027-01-08, at ed8f82c

**No bug found.** Four gaps that README.md or NOTES.md names could hurt a planner, and are below.

### What was tried, through the built program
- 36,000 random plans with priority, commitments, several days and `--cancel`. A separate checker
  worked out the commitments, deadlines and verdicts, added up the causes, followed the suggestions
  and put each one back. None of the 3,000 reports of "not found" had missed a single cancellation.
- 1,500 clear runs against a separate model that steps by the meter. All were within 3 seconds.
- 220,000 plans with tiny sections, short trains and the steepest gradients. None panicked or hung.
- A local and an express with priority that ask within seconds of each other, either way round.
- Odd numbers, units, names and line ends, the latest times, a plan given twice, canceling every
  service, and a full disk.
- Crowded weekends of 430 to 620 services. They took up to 5 s, or up to 44 s with commitments.

### For the owner to decide, worst first
"The example's line" is examples/harden.plan without its `service` and `clear-by` lines.

1. **Several services may be suggested where canceling one would do.** README.md says that fewer
   might do. To the example's line, add these, with a pair of locals for each n from 0 to 19 (U15 to
   U19 have no `returns`):

       train crane length=200m speed=15km/h accel=0.2m/s2 brake=0.3m/s2
       service X up crane 07:42
       service D<n> down local <06:00 + 8n min> returns=U<n>
       service U<n> up local <06:15 + 8n min> returns=D<n+5>

   Under groups of 3, the report cancels five services: X, D11, U11, U12 and D17. But
   `--show 3 --cancel X` clears the backlog, so four locals go for nothing but less delay. About 1
   in 100 timetables of this shape did the same, with up to six services in place of one. With
   commitments, these counts also choose the best order. Should one cancellation that would do
   always be the one that's suggested?
2. **The report can say that no cancellations were found when two would do.** Add `gap local 30min`,
   `gap express 60min`, `balance local`, `keep 6M71` and `keep 2B03` to examples/harden.plan.
   `--show 1` finds none, but `--show 1 --cancel 2B05 --cancel 2B11` keeps every commitment and
   clears. This was rare on random plans. Should a small plan get a fuller search?
3. **Priority can hold an ordinary train for hours while the backlog "clears".** To the example's
   line, add `priority express`, 30 down expresses every 6 minutes from 08:00, and up locals at 08:03
   and 18:00. The first local is 179 minutes late, against 5 without `priority`. The report shows
   that, but suggests nothing, since it's in before the deadline. Should there be a limit?
4. **`gap` goes by booked times, even when the plan says that a train will start late.** In
   examples/harden.plan, give 2B07 `late=40min` and add `gap local 30min`. `--cancel 2B05` is
   allowed, and no down local leaves between 08:15 and 09:00. Should `late` count?

## 2027-01-08, at e7754e8

**No bug found.** This review looked where the one above didn't. Six more things for the owner are
below. The third is the closest to a bug.

### What was tried, through the built program
- About 7,000 random plans, at widths of 20 to 1000 and rows of 1 to 1440 minutes. A separate
  checker compared the chart's labels, gaps and the times of its dots with the table of delays. It
  did the same for who passed delay to whom, and for the worst chain. All agreed.
- On each of those plans, one service was run alone. Its delay fell by just what the report had
  blamed on other trains, to within 2 seconds.
- The same plans with their statements moved about, 30 days later, and with priority for every kind
  of train. None of that changed the results.
- The example plan cut off at every byte, through a link and a pipe, and in other encodings. Also a
  report given as the plan, wide letters in names, and repeated, empty and huge options.
- Each `--cancel` of the example plan under each order, and then following the suggestions.
- 28 days of the example timetable (7 s), and a 50 km line with 5,000 gradients (6 s).

### For the owner to decide, worst first
"The example's line" is as above.

1. **Without a commitment, the "best" order can cancel twice as many services as another.** NOTES.md
   says that it's chosen by the delay before any cancellations. To the example's line, add these for
   each n from 0 to 14 (U12 to U14 have no `returns`):

       service D<n> down local <06:00 + 10n min> returns=U<n>
       service U<n> up local <06:15 + 10n min> returns=D<n+3>

   All four orders tie, so alternating is best, and four services are canceled. `--show 3` clears
   with two, though it leaves 159 minutes of delay against 130, and the report gives no hint of it.
   Adding `balance stone`, which binds no service here, makes groups of 3 the best. Should
   cancellations always count when no order clears?
2. **A train that had "room to clear" can stand on the shared track, and hold up the other way.**
   README.md names this, but SPEC.md could be read as ruling it out. To the example's line, add:

       train crane length=200m speed=15km/h accel=0.2m/s2 brake=0.3m/s2
       service X down crane 08:00
       service D down local 08:02
       service U up local 08:17

   With `--group 1`, D follows X in, and stands at the last signal of the shared track from 08:30 to
   08:32, while X runs through B2. U waits for that, and is 16m57s late, against 13m08s with
   `--cancel D`. Must the room be empty already when a train enters?
3. **With slack in a booking, the report's last line contradicts the lines above it.** To the
   example's line, add the crane and X as in 2, and `service U up local 08:11 arrives=08:30`. U
   arrives at 08:37:05, and the report gives "the worst knock-on delay" as `X cost U 17m03s`. It
   ends with `None, since no train arrives after 08:11:00 with over 10m00s of knock-on delay.` The
   verdict is right by NOTES.md, since U is only 7m05s late, but the reason leaves out the slack.
   About 1 in 60 of the random plans did this. The given cases fix that sentence, though none
   of them has it with slack. May it be reworded?
4. **Adding a suggestion to your own `--cancel` can bring a canceled service back.** With
   examples/harden.plan, `--show 1 --cancel 2B11` takes 2B11 and 2A12, and suggests 2A04, "which has
   no return working". Add `--cancel 2A04`, and 2A12 runs again and the backlog doesn't clear.
   README.md says to name 2A12 too, which works, but the report doesn't. Should it print the options
   to use?
5. **"Clear by Sunday's first train" sets Sunday's deadline, with no warning.** Take the example's
   services on two days, the second from 32:00, and no `clear-by`. With `clear-by 31:59`, both days
   clear. With `clear-by 32:00`, day 2 has to clear by its own first departure, and three services
   are canceled. README.md gives the rule. Should a deadline that early in its day be refused?
6. **The whole report waits for the search, which can't be turned off.** README.md warns of minutes.
   Make S2 of the example's line 9300m, and run a local each way from 06:00 to 23:00, each returning
   30 minutes after it left. Two days of one every 10 minutes (408 services) take 29 s, or 150 s
   with `gap local 60min`. Nine days of one every 15 minutes (1,224 services) take 231 s with no
   commitment, and print nothing until then. Should there be a way to get just the chart and delays?
