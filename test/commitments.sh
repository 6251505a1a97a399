#!/bin/sh
# Follows the suggestions for a crowded day with commitments, and then for the example plan.
set -eu
example=$(dirname "$0")/../examples/harden.plan

grep -v -e '^service' -e '^clear-by' "$example" > day.plan
printf 'gap local 30min\nbalance local\nkeep D80\n' >> day.plan

# A train each way every 9 minutes for 24 hours, worked by five units.
awk 'function at(minute) { return sprintf("%02d:%02d", minute / 60, minute % 60) }
BEGIN {
  for (n = 0; n < 160; n++) {
    print "service D" n, "down local", at(9 * n), "returns=U" n
    print "service U" n, "up local", at(9 * n + 20), (n < 155 ? "returns=D" (n + 5) : "")
  }
}' >> day.plan

(cat "$example"; echo 'balance stone') > harden.plan

# The second run would refuse suggestions that broke a commitment.
follow_suggestions() {
  "$PROGRAM" "$@" > before
  grep -q 'WITH CANCELLATIONS' before
  "$PROGRAM" "$@" $(sed -n 's/^To try it, use //p' before) > after
  grep -q 'None, since no train arrives' after
}

follow_suggestions day.plan --group 2
follow_suggestions harden.plan
