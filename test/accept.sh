#!/bin/sh
# Accepts thousands of proposals that all want one tag, and checks the result without the program's
# help.
set -eu

# The short way from west to east holds 4,093 links, and so does the long way.
mkdir ix
printf 'trunk,switch_a,switch_b\nwe,west,east\nwn,west,north\nne,north,east\n' > ix/trunks.csv
awk 'BEGIN {
  print "port,member,switch"
  for (i = 0; i < 100; i++) print "w" i ",W" i ",west\ne" i ",E" i ",east"
}' > ix/ports.csv
cp -r ix plain

# The rows after the first 4,093 are refused. They have ports of their own, so each is proposed tag 2.
awk 'BEGIN {
  print "action,link,port_a,port_b,tags"
  for (i = 0; i < 10000; i++) {
    port = i % 50 + (i < 4093 ? 0 : 50)
    print "reserve,x" i ",w" port ",e" port ","
  }
}' > batch.csv

"$PROGRAM" apply plain batch.csv > plain.csv || [ $? = 1 ]
[ "$(grep -c ',2,wn ne$' plain.csv)" -eq 5907 ]

code=0
"$PROGRAM" apply --accept ix batch.csv > report.csv || code=$?
[ "$code" = 1 ]

# The rows that were granted anyway get the same. The next 4,093 get the long way, in row order.
head -n 4094 plain.csv > granted.csv
head -n 4094 report.csv | cmp - granted.csv
awk 'BEGIN {
  for (i = 4093; i < 10000; i++) {
    if (i < 8186) print i + 2 ",x" i ",reserved," i - 4091 ",wn ne,,accepted the proposal,,"
    else print i + 2 ",x" i ",refused,,,we,every candidate tag is taken on trunk we,,"
  }
}' > rest.csv
tail -n +4095 report.csv | cmp - rest.csv

# Just those links are saved, as they were reported, and the long way's switch has each tag once.
awk -F, '$3 == "reserved" { print $2, $4, $5 }' report.csv | sort > reported.txt
awk -F, 'NR > 1 { print $1, $4, $5 }' ix/links.csv | sort | cmp - reported.txt
awk -F, 'NR > 1 && $1 != NR { exit 1 } END { if (NR != 4094) exit 1 }' ix/plans/north.csv
