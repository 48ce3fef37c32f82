#!/bin/sh
# Tests the built program, $PROGRAM, with real files, locks and signals. It runs in an empty folder.
set -eu
export TZ=UTC

# wait_for TEST...: waits up to a minute for the test to pass.
wait_for() {
  for _ in $(seq 600); do
    if "$@"; then return; fi
    sleep 0.1
  done
  echo "still not true: $*"
  cat log
  exit 1
}

# upload CARD COUNTER SECOND EXPOSURE
upload() {
  mkdir -p "in/$1"
  echo "pixels $2" > "in/$1/IMG_$2.CR3"
  printf 'camera: a\ncounter: %s\ntime: 2027-01-08 10:00:%s\nexposure: %s\n' "$2" "$3" "$4" \
    > "in/$1/IMG_$2.txt"
}

cat > bookings.csv <<'END'
booking,camera,start,end,editor
elm,a,2027-01-08 10:00,2027-01-08 11:00,maya
END

mkdir in
"$PROGRAM" --inbox in --calendar bookings.csv --out out --settle 200ms 2> log &
watcher=$!
trap 'kill $watcher 2> /dev/null || true' EXIT
elm=out/editors/maya/elm

upload one 2 01 0
upload one 3 02 +2
upload one 4 08 -2
wait_for test -d $elm/set-000001
cmp in/one/IMG_4.CR3 $elm/set-000001/dark.cr3

if "$PROGRAM" --inbox in --calendar bookings.csv --out out --once; then
  echo "a second watcher started"
  exit 1
fi

# The late image isn't taken while its writer has it open, however long that stalls.
exec 3> in/one/IMG_1.CR3
upload one 1 00 -2
wait_for grep -q "IMG_1.CR3: it's still being written" out/problems.txt
test -d $elm/set-000001
exec 3>&-
wait_for test -d $elm/set-000002
test -f $elm/set-000001.WITHDRAWN.txt
test ! -e $elm/set-000001
cmp in/one/IMG_1.CR3 $elm/set-000002/dark.cr3

# Many programs save a file by renaming another over it.
sed s/maya/raj/ bookings.csv > bookings.new
mv bookings.new bookings.csv
wait_for test -d out/editors/raj/elm/set-000003

# The inbox is replaced, and gets the same card again with one more view.
rm -r in
upload again 1 00 -2
upload again 2 01 0
upload again 3 02 +2
upload again 5 09 0
upload again 6 10 +2
wait_for test -d out/editors/raj/elm/set-000004
cmp in/again/IMG_6.CR3 out/editors/raj/elm/set-000004/bright.cr3

kill -TERM $watcher
status=0
wait $watcher || status=$?
trap - EXIT
test $status = 143  # This is how the shell reports SIGTERM.

# In another time zone, the bookings would move away from the images on record.
status=0
TZ=JST-9 "$PROGRAM" --inbox in --calendar bookings.csv --out out --once --settle 0s || status=$?
test -d out/editors/raj/elm/set-000004
test $status = 2

# With no room for the state, problems.txt names what isn't taken. The log needs no room in a pipe.
upload full 7 30 -2
log=$(ulimit -f 1; "$PROGRAM" --inbox in --calendar bookings.csv --out out --once --settle 0s 2>&1) \
  && exit 1
echo "$log" | grep -q .exposures/state
test "$(cut -d: -f1 out/problems.txt)" = "$(printf 'will try again\nfull/IMG_7.CR3')"
"$PROGRAM" --inbox in --calendar bookings.csv --out out --once --settle 0s
test ! -s out/problems.txt
