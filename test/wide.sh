#!/bin/sh
# Refuses many requests on a fabric with many trunks, each of which a proposal has to look at.
set -eu

# Every two of 100 switches have a trunk, which makes 4,950.
mkdir ix
awk 'BEGIN {
  print "trunk,switch_a,switch_b"
  for (a = 0; a < 100; a++) for (b = 0; b < a; b++) print "t" a "-" b ",s" a ",s" b
}' > ix/trunks.csv
awk 'BEGIN {
  print "port,member,switch"
  for (i = 0; i < 4800; i++) print "p" i ",m" i ",s" i % 100
}' > ix/ports.csv

# All of them want one tag, so at most 2,400 can have it.
awk 'BEGIN {
  print "action,link,port_a,port_b,tags"
  for (i = 0; i < 20000; i++) print "reserve,x" i ",p" i % 2400 ",p" (2400 + i * 7 % 2399) ",100"
}' > batch.csv

# It takes about two seconds.
code=0
timeout 30 "$PROGRAM" apply ix batch.csv > report.csv || code=$?
[ "$code" = 1 ] || { echo "expected exit code 1, but got $code" >&2; exit 1; }
[ "$(grep -c ',refused,.*candidate tag is taken' report.csv)" -ge 17600 ]
