#!/bin/sh
# Runs a weekend of more trains than groups of two can pass, and then follows the suggestions.
set -eu

grep -v -e '^service' -e '^clear-by' "$(dirname "$0")/../examples/harden.plan" > weekend.plan

# A train each way every 9 minutes for 48 hours, worked by five units.
awk 'function at(minute) { return sprintf("%02d:%02d", minute / 60, minute % 60) }
BEGIN {
  for (n = 0; n < 320; n++) {
    print "service D" n, "down local", at(9 * n), "returns=U" n
    print "service U" n, "up local", at(9 * n + 20), (n < 315 ? "returns=D" (n + 5) : "")
  }
}' >> weekend.plan

"$PROGRAM" weekend.plan --show 2 > before
grep -q 'and 640 services' before
grep -q "The backlog won't clear on day 1" before
grep -q "The backlog won't clear on day 2" before

"$PROGRAM" weekend.plan $(sed -n 's/^To try it, use //p' before) > after
grep -q "None, since no train arrives after its day's deadline (26:53:00, 48:11:00)" after
