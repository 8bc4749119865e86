#!/bin/sh
# A drain of thousands of links should take seconds at most, even if it needs thousands of rounds.
set -eu
. "$(dirname "$0")/timed.lib"

# Runs awk code that calls trunk, port and link to write a site. Then it drains the site, and checks
# that the report has just so many rows with the given result, as the dry run's has.
check() {
  name=$1 result=$2 count=$3 code=$4
  make_site "$name" '
    BEGIN { print "link,port_a,port_b,tag,via,tags" > "links.csv" }
    function link(id, a, b, tag, via, tags) {
      print id "," a "," b "," tag "," via "," tags > "links.csv"
    }
    function x(i) { return sprintf("x%04d", i) }' "$code"

  run_timed "$result" drain "$name" --retag --dry-run > foreseen.csv
  run_timed "$result" drain "$name" --retag > report.csv
  cmp report.csv foreseen.csv
  found=$(grep -c ",$result," report.csv)
  [ "$found" = "$count" ] || fail "$name: $found rows were $result"

  # The closed trunks' names start with "shut".
  if [ "$result" != stuck ] && grep -q shut "$name/links.csv" "$name"/plans/*.csv; then
    fail "$name: a closed trunk still has a link"
  fi
}

# A full trunk closes, and each search may look at 4,949 others.
check mesh moved 4093 '
  trunk("shut", 0, 1, "closed")
  for (a = 2; a < 100; a++) for (b = 0; b < a; b++) trunk("t" a "-" b, a, b)
  port("a", 0); port("b", 1)
  for (i = 2; i <= 4094; i++) link(x(i), "a", "b", i, "shut", "2-4094")'

# The same, but every other way to port a is full.
check full stuck 4093 '
  trunk("shut", 0, 1, "closed"); trunk("t", 0, 2)
  for (a = 2; a < 100; a++) for (b = 1; b < a; b++) trunk("t" a "-" b, a, b)
  port("a", 0); port("b", 1); port("c", 0); port("d", 2)
  for (i = 2; i <= 4094; i++) {
    link(x(i), "a", "b", i, "shut", "2-4094")
    link("y" i, "c", "d", i, "t", i)
  }'

# Each link needs the tag that the next one has on their shared port, so a round moves just one.
check tags retagged 4000 '
  port("a", 2); port("c", 2)
  for (side = 0; side < 2; side++) {
    trunk("shut" side, 2, side, "closed"); trunk("t" side, 2, side)
    port("b" side, side); port("d" side, side)
  }
  for (i = 2; i < 4002; i++) {
    link(x(i), "a", "b" i % 2, i, "shut" i % 2, i "-" i + 1)
    link("y" i, "c", "d" i % 2, i, "t" i % 2, i)
  }'

# All have one tag, and each needs the trunk to the hub that the next one is on.
check hub moved 3000 '
  trunk("t0", 0, "hub")
  for (i = 1; i <= 3000; i++) {
    trunk("t" i, i, "hub"); trunk("shut" i, i, i - 1, "closed")
    port("a" i, i); port("b" i, "hub")
    link(x(i), "a" i, "b" i, 100, "shut" i " t" i - 1, 100)
  }'

# One port has 2,046 links to each of two cities, and one free tag. A link can only take the tag that
# one to the other city has left, so a round moves just two. Each city is a mesh of 20 switches.
check cities retagged 4092 '
  for (c = 0; c < 3; c++) for (a = 0; a < 20; a++) for (b = 0; b < a; b++) {
    trunk("t" c "-" a "-" b, 20 * c + a, 20 * c + b)
  }
  port("cloud", 0); port("other", 0)
  for (c = 1; c < 3; c++) {
    trunk("shut" c, 0, 20 * c, "closed"); trunk("new" c, 0, 20 * c)
    port("p" c, 20 * c); port("q" c, 20 * c)
    for (i = 2046 * c - 2044; i < 2046 * c + 2; i++) {
      link(x(i), "cloud", "p" c, i, "shut" c, "2-4094")
      link("y" i, "other", "q" c, i, "new" c, "2-4094")
    }
  }'

# The same, however the links are named, wherever in the cities their ports are, and whether what's
# nearly full is a port or a trunk. That trunk comes from a fourth city.
for shared in port trunk; do
  for order in by_city backward shuffled; do
    check "$shared-$order" retagged 4092 '
      shared = "'$shared'"; order = "'$order'"; srand(1)
      for (c = 0; c < 4; c++) for (a = 0; a < 20; a++) for (b = 0; b < a; b++) {
        trunk("t" c "-" a "-" b, 20 * c + a, 20 * c + b)
      }
      trunk("neck", 60, 0); port("cloud", 0); port("other", 0)
      for (c = 1; c < 3; c++) {
        trunk("shut" c, 0, 20 * c, "closed"); trunk("new" c, 0, 20 * c); port("q" c, 20 * c)
        for (i = 2046 * c - 2044; i < 2046 * c + 2; i++) {
          from = "cloud"; via = "shut" c
          if (shared == "trunk") {
            at = 1 + int(rand() * 19); port(from = "a" i, 60 + at)
            via = "t3-" at "-0 neck " via
          }
          at = 1 + int(rand() * 19); port("b" i, 20 * c + at)
          via = via " t" c "-" at "-0"
          first = order == "by_city" ? c : order == "backward" ? 9999 - i : int(rand() * 9999)
          link(x(first) "-" i, from, "b" i, i, via, "2-4094")
          link("y" i, "other", "q" c, i, "new" c, "2-4094")
        }
      }'
  done
done
