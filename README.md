# Exposure Sets as They Land

A Linux watcher for real estate photos. It groups uploaded images into sets of dark, normal and bright exposures, matches each set to an appointment, and delivers it to that appointment's editor.

## Try it

Build it with `stet build`, which writes tmp/main. Then:

```sh
mkdir -p tmp/demo/inbox/card && cd tmp/demo
cat > bookings.csv <<END
booking,camera,start,end,editor
1042-elm-st,r5-a,2027-01-08 10:00,2027-01-08 11:00,maya
END

shoot() {
  echo "pixels of $1" > inbox/card/IMG_$1.CR3
  printf 'camera: r5-a\ncounter: %s\ntime: 2027-01-08 %s\nexposure: %s\n' "$@" > inbox/card/IMG_$1.txt
}
shoot 9998 10:15:00 -2; shoot 9999 10:15:01 0; shoot 0001 10:15:01 +2; shoot 0002 10:17:30 -2

../main --inbox inbox --calendar bookings.csv --out out --once
ls out/editors/maya/1042-elm-st/set-000001  # bright.cr3 dark.cr3 normal.cr3 set.txt
cat out/incomplete.txt  # 2027-01-08 10:17:30 R5-A cr3 #2 (1042-elm-st): lacks normal and bright
```

Without `--once` it keeps watching the inbox and the calendar, and may be stopped by a signal at any point. It exits with 2 if it can't start. With `--once` it exits with 1 if a failure left work undone.

| Option | Default | Meaning |
|-|-|-|
| `--settle` | 5s | How long a file has to stay unchanged before it's taken |
| `--gap` | 10s | The longest pause between two frames of a set |
| `--slack` | 30m | How long before or after its appointment a set may be shot |

## What goes in

**The inbox** may have any folders in it, and is only read. The record of IMG_1.CR3 is IMG_1.CR3.txt or IMG_1.txt, with the four lines shown above. An exposure is `dark`, `normal` or `bright`, or a compensation in stops, whose sign decides.

**The calendar** has a line for each camera at each booking, and may have other columns. Give each booking a name that's never used again. Here and in the records, a time without an offset is in the machine's zone.

**To correct** a wrong record or a damaged image, move the right image and record into the inbox's `corrections/` folder. Anywhere else, an upload that contradicts an earlier one is listed as a problem.

## What comes out

| In the output folder | |
|-|-|
| editors/EDITOR/BOOKING/set-N/ | A complete set, which appears all at once. The editor may change it or move it away. Its set.txt names any sets that it replaces |
| editors/EDITOR/BOOKING/set-N.WITHDRAWN.txt | The notice that a late image or a change to the calendar has withdrawn a set |
| withdrawn/set-N/ | That set's folder, with any work that was saved in it |
| incomplete.txt | The incomplete sets, each with the exposures that it lacks |
| unassigned.txt | The complete sets that match no appointment, or several |
| problems.txt | Files that can't be used, and work that has failed and will be tried again |
| .exposures/ | The watcher's state, and its copy of every image. Keep it |

The output folder has to be on one file system, and links in it aren't followed. An upload that has been taken may be cleared from the inbox, unless problems.txt names it. With 100,000 images on record, reacting to a change takes about a second and 180 MB.

## What's proved

- Grouping puts each image in exactly one set, and no set mixes cameras or repeats an exposure.
- A set counts as complete exactly when it has all three exposures, and the ones that it's said to lack are exactly those that it doesn't have.
- In the ledger of delivered sets, every set is complete and no image is in two sets. Withdrawing takes a set out of the ledger only after the step that recalls it has succeeded.
- Of a camera's appointments, a set is only matched to one that was on at the time, give or take the slack. A set that was shot during one is never matched to another. That it gets the nearest, and waits only on a tie, is only tested.
- An image whose contents and record are already in the catalog is judged a duplicate, and a duplicate is never chosen to be taken in.

## What's only tested

- That the sets are the ones that the photographer meant, across abandoned attempts, wrapped counters and any order of arrival.
- That the folders and lists follow the ledger, so that a withdrawal shows before its replacement and a repeated card makes no work.
- That no set is lost or delivered twice. Simulated kills, power cuts and disk failures try this, and so do real kills.
- Reading records and the calendar, looking up a camera's appointments, following changes to them, and settling and watching files.

The saved state's checksum is checked each time that it's read.
