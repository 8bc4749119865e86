#!/bin/sh
# Runs the built program, $PROGRAM, on a small site. It starts in an empty folder.
set -eu

mkdir ix
printf 'trunk,switch_a,switch_b\nwe,west,east\n' > ix/trunks.csv
printf 'port,member,switch\nann,Ann,west\nbo,Bo,east\n' > ix/ports.csv
printf 'link,port_a,port_b,tag,via,tags\nx,ann,bo,7,we,7\n' > ix/links.csv
"$PROGRAM" plan ix
printf 'tag,link,from,to\n7,x,ann,we\n' | diff - ix/plans/west.csv
