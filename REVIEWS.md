# Reviews

## 2027-01-08, at ed8f82c

**No bug found.** Four gaps that README.md or NOTES.md names could hurt a planner, and are below.

### What was tried, through the built program
- 36,000 random plans with priority, commitments, several days and `--cancel`. A separate checker
  worked out the commitments, deadlines and verdicts, added up the causes, followed the suggestions
  and put each one back. None of the 3,000 reports of "not found" had missed a single cancellation.
- 1,500 clear runs against a separate model that steps by the meter. All were within 3 seconds.
- 220,000 plans with tiny sections, short trains and the steepest gradients. None panicked or hung.
- A local and an express with priority that ask within seconds of each other, either way round.
- Odd numbers, units, names and line ends, the latest times, a plan given twice, canceling every
  service, and a full disk.
- Crowded weekends of 430 to 620 services. They took up to 5 s, or up to 44 s with commitments.

### For the owner to decide, worst first
"The example's line" is examples/harden.plan without its `service` and `clear-by` lines.

1. **Several services may be suggested where canceling one would do.** README.md says that fewer
   might do. To the example's line, add these, with a pair of locals for each n from 0 to 19 (U15 to
   U19 have no `returns`):

       train crane length=200m speed=15km/h accel=0.2m/s2 brake=0.3m/s2
       service X up crane 07:42
       service D<n> down local <06:00 + 8n min> returns=U<n>
       service U<n> up local <06:15 + 8n min> returns=D<n+5>

   Under groups of 3, the report cancels five services: X, D11, U11, U12 and D17. But
   `--show 3 --cancel X` clears the backlog, so four locals go for nothing but less delay. About 1
   in 100 timetables of this shape did the same, with up to six services in place of one. With
   commitments, these counts also choose the best order. Should one cancellation that would do
   always be the one that's suggested?
2. **The report can say that no cancellations were found when two would do.** Add `gap local 30min`,
   `gap express 60min`, `balance local`, `keep 6M71` and `keep 2B03` to examples/harden.plan.
   `--show 1` finds none, but `--show 1 --cancel 2B05 --cancel 2B11` keeps every commitment and
   clears. This was rare on random plans. Should a small plan get a fuller search?
3. **Priority can hold an ordinary train for hours while the backlog "clears".** To the example's
   line, add `priority express`, 30 down expresses every 6 minutes from 08:00, and up locals at 08:03
   and 18:00. The first local is 179 minutes late, against 5 without `priority`. The report shows
   that, but suggests nothing, since it's in before the deadline. Should there be a limit?
4. **`gap` goes by booked times, even when the plan says that a train will start late.** In
   examples/harden.plan, give 2B07 `late=40min` and add `gap local 30min`. `--cancel 2B05` is
   allowed, and no down local leaves between 08:15 and 09:00. Should `late` count?
