#!/bin/sh
# Joins two runs on one site by a pipe. Neither may hold the site's lock while it waits for the other.
set -eu

mkdir ix
printf 'trunk,switch_a,switch_b\nwe,west,east\nwn,west,north\nne,north,east\n' > ix/trunks.csv
printf 'port,member,switch\nann,Ann,west\nbo,Bo,east\ncy,Cy,west\ndi,Di,east\n' > ix/ports.csv
header=action,link,port_a,port_b,tags,via

# The second run accepts what the first proposes. The pause lets it start first.
printf '%s\n' $header reserve,x,ann,bo,7, reserve,y,cy,di,7, > batch.csv
{ sleep 1; timeout 30 "$PROGRAM" apply ix batch.csv; } |
  awk -F, -v header=$header '
    BEGIN { print header }
    $3 == "refused" { print "reserve," $2 ",cy,di," $8 "," $9 }' |
  "$PROGRAM" apply ix /dev/stdin > report.csv
printf '%s\n' link,port_a,port_b,tag,via,tags,member_a,member_b \
  x,ann,bo,7,we,7,Ann,Bo 'y,cy,di,7,wn ne,7,Cy,Di' | diff - ix/links.csv

# The reader of a report that's too long for the pipe runs `plan` before it reads on.
awk -v header=$header 'BEGIN { print header; for (i = 0; i < 20000; i++) print "move,x,ann,bo,," }' \
  > batch.csv
"$PROGRAM" apply ix batch.csv | {
  read -r _
  timeout 30 "$PROGRAM" plan ix
  [ "$(grep -c ',unchanged,')" -eq 20000 ]
}
