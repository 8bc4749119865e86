#!/bin/sh
# Runs the built program, $PROGRAM, on a small site. It starts in an empty folder.
set -eu

mkdir ix
printf 'trunk,switch_a,switch_b\nwe,west,east\n' > ix/trunks.csv
printf 'port,member,switch\nann,Ann,west\nbo,Bo,east\n' > ix/ports.csv
printf 'action,link,port_a,port_b,tags\nreserve,x,ann,bo,7\n' > batch.csv
"$PROGRAM" apply ix batch.csv > report.csv
grep -q '^2,x,reserved,7,we,' report.csv
printf 'tag,link,from,to\n7,x,ann,we\n' | diff - ix/plans/west.csv

# Lost plans come back from the saved links.
rm -r ix/plans
"$PROGRAM" plan ix
printf 'tag,link,from,to\n7,x,we,bo\n' | diff - ix/plans/east.csv

# A renamed switch's plan goes, as does one whose name isn't UTF-8. What isn't a plan stays.
cp ix/plans/east.csv "ix/plans/$(printf 'gone\377.csv')" || true  # Some disks refuse that name.
mkfifo ix/plans/pipe.csv
ln -s west.csv ix/plans/link.csv
ln -s nowhere ix/plans/dangling.csv
printf '\377\376' > ix/plans/binary.csv
printf 'trunk,switch_a,switch_b\nwe,west,East\n' > ix/trunks.csv
printf 'port,member,switch\nann,Ann,west\nbo,Bo,East\n' > ix/ports.csv
timeout 30 "$PROGRAM" plan ix
LC_ALL=C ls -A ix/plans > left.txt
printf '%s.csv\n' East binary dangling link pipe west | diff - left.txt
