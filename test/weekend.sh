#!/bin/sh
# Runs a weekend of more trains than groups of two can pass, and then follows the suggestions.
set -eu
. "$(dirname "$0")/crowded_plans.sh"

crowded_plan 48 > weekend.plan
"$PROGRAM" weekend.plan --show 2 > before
grep -q 'and 640 services' before
grep -q "The backlog won't clear on day 1" before
grep -q "The backlog won't clear on day 2" before

follow_advice weekend.plan
grep -q "None, since no train arrives after its day's deadline (26:53:00, 48:11:00)" after
