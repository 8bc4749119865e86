#!/bin/sh
# A request's time should grow only in step with the trunks that it has to look at. Each of these
# fabrics makes that thousands in a different way, and takes a few seconds at most.
set -eu

# A development build keeps even the guards that are proved, so its time says nothing. Unlike the
# builds of `stet build` and `stet test --thorough --scripts`, it has no .needs file beside it.
if [ ! -e "$PROGRAM.needs" ]; then
  echo "it only times an optimized build, so add --thorough" > "$SKIP_FILE"
  exit 0
fi

# Runs awk code that calls trunk, port and row to write a site and a batch. Then it applies the
# batch, and checks how many rows had the given result.
check() {
  name=$1 result=$2 count=$3 code=$4
  mkdir "$name"
  (cd "$name" && awk '
    function trunk(a, b) { print "t" trunks++ ",s" a ",s" b > "trunks.csv" }
    function port(id, at) { print "p" id ",m" id ",s" at > "ports.csv" }
    function row(action, link, a, b, tags) {
      print action ",x" link ",p" a ",p" b "," tags > "batch.csv"
    }
    BEGIN {
      print "trunk,switch_a,switch_b" > "trunks.csv"
      print "port,member,switch" > "ports.csv"
      print "action,link,port_a,port_b,tags" > "batch.csv"
      '"$code"'
    }')

  status=0
  timeout 30 "$PROGRAM" apply "$name" "$name/batch.csv" > report.csv || status=$?
  expected=0
  [ "$result" != refused ] || expected=1
  [ "$status" = "$expected" ] || { echo "$name: exit code $status" >&2; exit 1; }
  found=$(grep -c ",$result," report.csv)
  [ "$found" -ge "$count" ] || { echo "$name: only $found rows were $result" >&2; exit 1; }
}

# A proposal looks at the whole fabric, here 4,950 trunks. At most 2,400 links can have the one tag.
check mesh refused 17600 '
  for (a = 0; a < 100; a++) for (b = 0; b < a; b++) trunk(a, b)
  for (i = 0; i < 4800; i++) port(i, i % 100)
  for (i = 0; i < 20000; i++) row("reserve", i, i % 2400, 2400 + i * 7 % 2399, 100)'

# A search looks at all of the shortest paths, here 40,000 trunks side by side.
check bundle reserved 300 '
  for (i = 0; i < 40000; i++) trunk(0, 1)
  port(0, 0); port(1, 1)
  for (i = 0; i < 300; i++) row("reserve", i, 0, 1, "")'
