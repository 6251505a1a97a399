#!/bin/sh
# Follows the suggestions for a crowded day with commitments, and then for the example plan.
set -eu
. "$(dirname "$0")/crowded_plans.sh"

(crowded_plan 24; printf 'gap local 30min\nbalance local\nkeep D80\n') > day.plan
"$PROGRAM" day.plan --group 2 > before
grep -q 'WITH CANCELLATIONS' before
follow_advice day.plan --group 2

(cat "$example"; echo 'balance stone') > harden.plan
"$PROGRAM" harden.plan > before
grep -q 'WITH CANCELLATIONS' before
follow_advice harden.plan
