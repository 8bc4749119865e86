#!/bin/sh
# Runs the built program, $PROGRAM, on a small site. It starts in an empty folder.
set -eu

mkdir ix
printf 'trunk,switch_a,switch_b\nwe,west,east\n' > ix/trunks.csv
printf 'port,member,switch\nann,Ann,west\nbo,Bo,east\n' > ix/ports.csv
printf 'action,link,port_a,port_b,tags\nreserve,x,ann,bo,7\n' > batch.csv
"$PROGRAM" apply ix batch.csv > report.csv
grep -q '^2,x,reserved,7,we,' report.csv
printf 'tag,link,from,to\n7,x,ann,we\n' | diff - ix/plans/west.csv

# Lost plans come back from the saved links.
rm -r ix/plans
"$PROGRAM" plan ix
printf 'tag,link,from,to\n7,x,we,bo\n' | diff - ix/plans/east.csv
