# What the scripts that run crowded plans share. They read this file in, and it isn't a test itself.
example=$(dirname "$0")/../examples/harden.plan

# Prints the example's line, with a train each way every 9 minutes for this many hours. Five units
# work them.
crowded_plan() {
  grep -v -e '^service' -e '^clear-by' "$example"
  awk -v hours="$1" '
    function at(minute) { return sprintf("%02d:%02d", minute / 60, minute % 60) }
    BEGIN {
      trips = hours * 60 / 9
      for (n = 0; n < trips; n++) {
        print "service D" n, "down local", at(9 * n), "returns=U" n
        print "service U" n, "up local", at(9 * n + 20), (n + 5 < trips ? "returns=D" (n + 5) : "")
      }
    }'
}

# Runs the command with these arguments and the options that the report in the file `before` ends
# with, and leaves the new report in `after`. It would refuse options that broke a commitment.
follow_advice() {
  "$PROGRAM" "$@" $(sed -n 's/^To try it, use //p' before) > after
  grep -q 'None, since no train arrives' after
}
