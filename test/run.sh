#!/bin/sh
# Tests the built program, $PROGRAM, with real files. It runs in an empty folder.
set -eu

# upload CARD COUNTER SECOND EXPOSURE
upload() {
  mkdir -p "in/$1"
  echo "pixels $2" > "in/$1/IMG_$2.CR3"
  printf 'camera: a\ncounter: %s\ntime: 2027-01-08 10:00:%s\nexposure: %s\n' "$2" "$3" "$4" \
    > "in/$1/IMG_$2.txt"
}

cat > bookings.csv <<'END'
booking,camera,start,end,editor
elm,a,2027-01-08 10:00,2027-01-08 11:00,maya
END

upload one 2 01 0
upload one 3 02 +2
upload one 4 08 -2
"$PROGRAM" --inbox in --calendar bookings.csv --out out --settle 200ms
cmp in/one/IMG_4.CR3 out/editors/maya/elm/set-000001/dark.cr3
