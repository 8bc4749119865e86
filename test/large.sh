#!/bin/sh
# Fills a fabric to its last tag on real threads, and checks the plans without the program's help.
set -eu

# Eight leaves each have one trunk to the spine, and 20 ports.
mkdir ix
awk 'BEGIN {
  print "trunk,switch_a,switch_b"
  for (i = 0; i < 8; i++) print "t" i ",leaf" i ",spine"
}' > ix/trunks.csv
awk 'BEGIN {
  print "port,member,switch"
  for (i = 0; i < 160; i++) print "p" i ",m" i ",leaf" int(i / 20)
}' > ix/ports.csv
cp -r ix alone
cp -r ix raced

# Leaves 0 and 1 are a pair, as are 2 and 3 and so on. Each pair asks for 5,000 links.
awk 'BEGIN {
  print "action,link,port_a,port_b,tags"
  for (i = 0; i < 20000; i++) {
    first = i % 4 * 40
    print "reserve,x" i ",p" (first + i % 19) ",p" (first + 20 + i % 17) ","
  }
}' > batch.csv

# Runs a command that has to refuse some requests.
refusing() {
  code=0
  "$@" || code=$?
  [ "$code" = 1 ] || { echo "$*: expected exit code 1, but got $code" >&2; exit 1; }
}

# Checks that a site has 4,093 links for each pair, and that no port or trunk has a tag twice.
check_full() {
  [ "$(wc -l < "$1/links.csv")" -eq $((4 * 4093 + 1)) ]
  awk -F, 'FNR > 1 {
    if ($1 < 2 || $1 > 4094 || seen[FILENAME, $1, $3]++ || seen[FILENAME, $1, $4]++) exit 1
    rows++
  } END { if (rows != 3 * 4 * 4093) exit 1 }' "$1"/plans/*.csv
}

refusing env STET_CORES=4 "$PROGRAM" apply ix batch.csv > report.csv
check_full ix
[ "$(grep -c 'every candidate tag is taken on trunk t[0246],' report.csv)" -eq $((4 * 907)) ]

# The number of cores makes no difference.
refusing env STET_CORES=1 "$PROGRAM" apply alone batch.csv > alone.csv
cmp report.csv alone.csv
diff -r ix alone

# Two runs that race for the same tags take turns.
sed 's/^reserve,x/reserve,y/' batch.csv > other.csv
refusing "$PROGRAM" apply raced other.csv > first.csv &
other=$!
refusing "$PROGRAM" apply raced batch.csv > second.csv
wait "$other"
check_full raced
[ "$(cat first.csv second.csv | grep -c ',reserved,')" -eq $((4 * 4093)) ]
