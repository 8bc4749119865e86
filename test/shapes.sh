#!/bin/sh
# A request's time should grow only in step with the trunks that it has to look at. Each of these
# fabrics makes that thousands in a different way, and takes a few seconds at most.
set -eu
. "$(dirname "$0")/timed.lib"

# Runs awk code that calls trunk, port and row to write a site and a batch. Then it applies the
# batch, and checks that at least so many rows had the given result.
check() {
  name=$1 result=$2 count=$3 code=$4
  make_site "$name" '
    BEGIN { print "action,link,port_a,port_b,tags" > "batch.csv" }
    function row(action, link, a, b, tags) {
      print action ",x" link "," a "," b "," tags > "batch.csv"
    }' "$code"

  run_timed "$result" apply "$name" "$name/batch.csv" > report.csv
  found=$(grep -c ",$result," report.csv)
  [ "$found" -ge "$count" ] || fail "$name: only $found rows were $result"
}

# A proposal looks at the whole fabric, here 4,950 trunks. At most 2,400 links can have the one tag.
check mesh refused 17600 '
  for (a = 0; a < 100; a++) for (b = 0; b < a; b++) trunk("t" a "-" b, a, b)
  for (i = 0; i < 4800; i++) port(i, i % 100)
  for (i = 0; i < 20000; i++) row("reserve", i, i % 2400, 2400 + i * 7 % 2399, 100)'

# A search looks at all of the shortest paths, here 40,000 trunks side by side.
check bundle reserved 300 '
  for (i = 0; i < 40000; i++) trunk("t" i, 0, 1)
  port(0, 0); port(1, 1)
  for (i = 0; i < 300; i++) row("reserve", i, 0, 1, "")'
