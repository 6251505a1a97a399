// Which cancellations are suggested when no one of them would do.
import server/scenarios
import ./main { part_of, with_line }
import ./samples { quarry_head }

test "a queue in one direction is a backlog too, and may need several cancellations"
    with scenarios {
  timetable = """
    service D1 down local 08:02
    service D2 down stone 08:05
    service D3 down local 08:05
    service D4 down stone 08:10
    service D5 down stone 08:11
    service D6 down stone 08:12
    tolerance 1min
    """

  with_line(quarry_head, timetable, () => {
    arguments = "plan --group 1"
    expect part_of(arguments, "DELAYS") == """
      DELAYS (alternating)
      Service  From  Booked    Left      Due       Arrived   Delay  Causes
      D1       Ash   08:02:00  08:02:00  08:07:52  08:07:52     0s
      D2       Ash   08:05:00  08:05:00  08:12:56  08:12:56     0s
      D3       Ash   08:05:00  08:07:10  08:10:52  08:14:21  3m29s   3m29s  following D2
      D4       Ash   08:10:00  08:10:00  08:17:56  08:18:37    41s     41s  no room to clear behind D3
      D5       Ash   08:11:00  08:12:10  08:18:56  08:20:47  1m51s   1m51s  following D4
      D6       Ash   08:12:00  08:14:29  08:19:56  08:24:38  4m42s   3m19s  following D5
                                                                     1m23s  no room to clear behind D5
      """
    expect part_of(arguments, "SUGGESTED") == """
      SUGGESTED CANCELLATIONS (alternating)
      The backlog won't clear: 3 trains arrive after 08:12:00 with delay and knock-on delay both over 1m00s.
        Cancel D2 (08:05 from Ash), which has no return working, so its train is left at Ash.
        Cancel D5 (08:11 from Ash), which has no return working, so its train is left at Ash.
      With 2 services canceled it clears, and the total delay goes from 10m43s to 13s.
      To try it, use --show 1 --cancel D2 --cancel D5
      """
  })
}
