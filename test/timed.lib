# What drains.sh and shapes.sh share. They source this file, which isn't a test itself.

# A development build keeps even the guards that are proved, so its time says nothing. Unlike the
# builds of `stet build` and `stet test --thorough --scripts`, it has no .needs file beside it.
if [ ! -e "$PROGRAM.needs" ]; then
  echo "it only times an optimized build, so add --thorough" > "$SKIP_FILE"
  exit 0
fi

fail() {
  echo "$*" >&2
  exit 1
}

# make_site FOLDER FUNCTIONS CODE
# Runs awk code in a new folder. It calls trunk and port, and the script's own awk functions.
make_site() {
  mkdir "$1"
  (cd "$1" && awk '
    function trunk(id, a, b, state) { print id ",s" a ",s" b "," state > "trunks.csv" }
    function port(id, at) { print id ",m" id ",s" at > "ports.csv" }
    '"$2"'
    BEGIN {
      print "trunk,switch_a,switch_b,state" > "trunks.csv"
      print "port,member,switch" > "ports.csv"
      '"$3"'
    }')
}

# run_timed RESULT ARGUMENT...
# Runs the program, which has to end in time with the exit code that goes with this result.
run_timed() {
  case $1 in
    refused | stuck) expected=1 ;;
    *) expected=0 ;;
  esac

  shift
  status=0
  timeout 30 "$PROGRAM" "$@" || status=$?
  [ "$status" = "$expected" ] || fail "$*: exit code $status"
}
