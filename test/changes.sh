#!/bin/sh
# Changes a site while a run is at work on it. The run has to stop, and leave the site as it is.
set -eu

header=action,link,port_a,port_b,tags
printf '%s\n' $header reserve,first,ann1,bo1,100 > first.csv
printf '%s\n' $header reserve,second,cy1,di1,100 > second.csv

new_site() {
  mkdir "$1"
  printf 'trunk,switch_a,switch_b\nwe,west,east\n' > "$1/trunks.csv"
  printf '%s\n' port,member,switch ann1,Ann,west bo1,Bo,east cy1,Cy,west di1,Di,east > "$1/ports.csv"
  "$PROGRAM" plan "$1"
}

contents() { find sites -type f -exec cksum {} + | sort; }

# Makes a change during a run on sites/a, which ix leads to. The run has to name the changed file.
check() {
  site=$1 change=$2 file=$3
  rm -rf ix sites
  mkdir sites
  new_site sites/a
  new_site sites/b
  "$PROGRAM" apply sites/b second.csv > /dev/null
  ln -s sites/a ix

  # The run reads its links through a pipe, which holds it up. By then the file is back in place.
  mv ix/links.csv links.csv
  mkfifo ix/links.csv
  timeout 30 "$PROGRAM" apply "$site" first.csv > report.csv 2> message.txt &
  run=$!
  {
    cat links.csv
    mv links.csv ix/links.csv
    $change > /dev/null
    contents > expected.txt
  } > ix/links.csv

  status=0
  wait "$run" || status=$?
  [ "$status" = 2 ] || { echo "$change: exit code $status" >&2; exit 1; }
  [ ! -s report.csv ]
  grep -q "the site changed during the run.*/$file" message.txt
  contents | diff expected.txt -
}

swap_in_a_copy() {
  cp -a sites/a sites/new
  mv sites/a sites/old
  mv sites/new sites/a
  "$PROGRAM" apply sites/a second.csv
}

restore_links() { cp sites/b/links.csv ix/links.csv; }
point_at_another_site() { ln -sfn sites/b ix; }
give_a_port_to_eve() { sed s/Bo/Eve/ sites/b/ports.csv > ix/ports.csv; }
put_a_pipe_in_place() { rm ix/trunks.csv; mkfifo ix/trunks.csv; }

check sites/a swap_in_a_copy links.csv
check ix restore_links links.csv
check ix point_at_another_site links.csv
check ix give_a_port_to_eve ports.csv
check ix put_a_pipe_in_place trunks.csv
