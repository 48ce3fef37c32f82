#!/bin/sh
# Tests the built program, $PROGRAM, with a link in place of a folder that has a set to withdraw.
set -eu
export TZ=UTC

run() { "$PROGRAM" --inbox in --calendar bookings.csv --out out --once --settle 0s 2> log; }

# upload FOLDER PIXELS TIME
upload() {
  mkdir -p "in/$1"
  for frame in 1:dark 2:normal 3:bright; do
    counter=${frame%:*}
    echo "$2 $counter" > "in/$1/$counter.NEF"
    printf 'camera: A\ncounter: %s\ntime: 2027-01-08 %s\nexposure: %s\n' $counter "$3" ${frame#*:} \
      > "in/$1/$counter.txt"
  done
}

cat > bookings.csv <<'END'
booking,camera,start,end,editor
elm,A,2027-01-08 10:00,2027-01-08 11:00,maya
oak,A,2027-01-08 11:00,2027-01-08 12:00,raj
END

upload card damaged 10:15
run
mv out/editors/maya/elm elsewhere
ln -s "$PWD/elsewhere" out/editors/maya/elm

for hour in 10 11; do
  upload corrections/$hour mended $hour:15
  status=0
  run || status=$?
  test $status = 1
  test ! -e out/editors/raj
done

rm out/editors/maya/elm
mv elsewhere out/editors/maya/elm
run
test "$(cat log)" = "withdrew editors/maya/elm/set-000001
delivered editors/raj/oak/set-000002"
grep -qx "replaces: set-000001" out/editors/raj/oak/set-000002/set.txt
