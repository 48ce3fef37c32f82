#!/bin/sh
# Tests the built program, $PROGRAM, with a calendar that's a link to a file in another folder.
set -eu
export TZ=UTC

run() { "$PROGRAM" --inbox in --calendar bookings.csv --out out --once --settle 0s 2> log; }

mkdir in office archive
for frame in 1:dark 2:normal 3:bright; do
  counter=${frame%:*}
  echo "pixels $counter" > in/$counter.NEF
  printf 'camera: A\ncounter: %s\ntime: 2027-01-08 10:15\nexposure: %s\n' $counter ${frame#*:} \
    > in/$counter.txt
done

cat > archive/real.csv <<'END'
booking,camera,start,end,editor
elm,B,2027-01-08 10:00,2027-01-08 11:00,maya
elm,A,2027-01-08 10:00,2027-01-08 11:00,maya
END
ln -s archive/real.csv bookings.csv
run

# The writer stalls after camera B's line.
ln -sf "$PWD/office/real.csv" bookings.csv
exec 3> office/real.csv
head -n 2 archive/real.csv >&3
status=0
run 3>&- || status=$?
cat log
test $status = 1

tail -n 1 archive/real.csv >&3
exec 3>&-
run
test ! -s log
test "$(ls out/editors/maya/elm)" = set-000001

# Standard input is a link too.
ln -sf /dev/stdin bookings.csv
run < office/real.csv
run <<END
$(cat office/real.csv)
END
