# Exposure Sets as They Land

A Linux watcher for real estate photos. It groups uploaded images into sets of dark, normal and bright exposures, matches each set to an appointment, and delivers it to that appointment's editor.

## Try it

Build it with `stet build`, which writes tmp/main. Then:

```sh
mkdir -p tmp/demo/inbox/card && cd tmp/demo
cat > bookings.csv <<END
booking,camera,start,end,editor
1042-elm-st,r5-a,2027-01-08 10:00,2027-01-08 11:00,maya
END

shoot() {
  echo "pixels of $1" > inbox/card/IMG_$1.CR3
  printf 'camera: r5-a\ncounter: %s\ntime: 2027-01-08 %s\nexposure: %s\n' "$@" > inbox/card/IMG_$1.txt
}
shoot 9998 10:15:00 -2; shoot 9999 10:15:01 0; shoot 0001 10:15:01 +2; shoot 0002 10:17:30 -2

../main --inbox inbox --calendar bookings.csv --out out --once
ls out/editors/maya/1042-elm-st/set-000001  # bright.cr3 dark.cr3 normal.cr3 set.txt
cat out/incomplete.txt  # 2027-01-08 10:17:30 R5-A cr3 #2 (1042-elm-st): lacks normal and bright
```

Without `--once` it keeps watching the inbox and the calendar, and may be stopped by a signal at any point. It exits with 2 if it can't start. With `--once` it exits with 1 if a failure left work undone.

| Option | Default | Meaning |
|-|-|-|
| `--settle` | 5s | How long a file has to stay unchanged before it's taken |
| `--gap` | 10s | The longest pause between two frames of a set |
| `--slack` | 30m | How long before or after its appointment a set may be shot |

## What goes in

**The inbox** may have any folders in it, and is only read. Give each card a new folder. The record of IMG_1.CR3 is IMG_1.CR3.txt or IMG_1.txt, with the four lines shown above. An exposure is `dark`, `normal` or `bright`, or a compensation in stops, whose sign decides.

**The calendar** has a line for each camera at each booking, and may have other columns. Give each booking a name that's never used again. Here and in the records, a time without an offset is in the machine's zone, which has to be the same for every run.

**Old bookings may be cleared** from the calendar. The watcher remembers each one that it has read, and a set that's nearest to a cleared one waits as "(no booking)". To deliver it, put the booking back, or cover its time with another. A booking that the watcher never read, or that was cleared before it began to keep .exposures/bookings, can't be allowed for, so its sets may go to a neighbor within the slack.

**To correct** a wrong record or a damaged image, move the right image and record into a new folder in the inbox's `corrections/`. That also restores a good image that a copy with junk at its end has replaced. Anywhere else, an upload that contradicts an earlier one is listed as a problem.

## What comes out

| In the output folder | |
|-|-|
| editors/EDITOR/BOOKING/set-N/ | A complete set, which appears all at once. The editor may change it or move it away. Its set.txt names any sets that it replaces |
| editors/EDITOR/BOOKING/set-N.WITHDRAWN.txt | The notice that a late image or a change to the calendar has withdrawn a set |
| withdrawn/set-N/ | That set's folder, with any work that was saved in it |
| incomplete.txt | The incomplete sets, each with the exposures that it lacks |
| unassigned.txt | The complete sets that match no appointment, or several, or one that was cleared |
| problems.txt | Files that can't be used, and work that has failed and will be tried again |
| .exposures/ | The watcher's state, the bookings that it has read, and its copy of every image. Keep it. If a copy is lost, upload that image again |

The output folder has to be on one file system, and links in it aren't followed. An upload that has been taken may be cleared from the inbox, unless problems.txt names it. With 100,000 images on record, reacting to a change takes about a second and 180 MB.

## What's proved

**Grouping**
- Each image is in exactly one set, and no set mixes cameras or repeats an exposure.
- A set counts as complete exactly when it has all three exposures, and the ones that it's said to lack are exactly those that it doesn't have.
- A complete set's frames follow each other by their counters, each within the gap of the last.
- Three such frames in a row become a set, unless a complete set takes one of them. They always do if they were shot over 2 seconds quicker than any earlier three that overlap them, and at most 2 seconds slower than any later three.

These stop at which values a counter wraps after, the order of frames that have the same time, and which leftover frames share an incomplete set. Those are only tested.

**Matching and planning**
- A set is matched to its camera's nearest appointment within the slack. It waits only if there's none, or several tie, or a cleared booking is nearer still. One that was shot during an appointment is never matched to another.
- The exception is a set whose images were delivered before, for a booking that has left the calendar. It only goes to an appointment that was on at the time. That's proved while the old set is in the ledger and shares an image, and is otherwise only tested.
- A set that was shot during a cleared booking is only put down for an appointment that was on at the time.
- Each set that doesn't stay with its editor is put down once: as incomplete, for delivery to its one appointment, or else as unassigned.
- A delivered set is put down for withdrawal exactly when its images no longer make a set, or its appointment is no longer among the nearest. If its booking has left the calendar, the second only applies when another covers its time.

These start from the calendar as it was read and the cleared bookings that were remembered, and stop at the plan. Remembering them across runs is only tested. So is carrying the plan out, apart from what follows.

**Delivering and withdrawing**
- In the ledger of delivered sets, every set is complete and no image is in two sets.
- The ledger turns a complete set away exactly when another set has one of its images, or one that's being withdrawn has another copy of one of its frames.
- Entering or withdrawing a set leaves the ledger's other sets as they were.
- A set is recalled only after a save of the state. It leaves the ledger only after its recall has succeeded, and a recall succeeds only if it saved a file or found that the set was still staged.
- A set is entered only after it has been staged, and is moved to its editor only after a sync and a save of the state.

The last two are about the order of the steps. Which files those steps touch, and what's in them, is only tested.

**Repeated cards**
- The catalog has at most one image for each frame in each format.
- An image whose contents and record are already in the catalog is judged a duplicate, and taking a duplicate from outside corrections/ leaves the catalog as it was.
- An image that has been put in the catalog is never judged new again with that record, whatever has replaced it.
- An image that the catalog has marked as restored is never displaced by an upload from outside corrections/. Which corrections restore an image is only tested.

## What's only tested

- That the sets are the ones that the photographer meant, on drawn shoots with abandoned attempts, missing frames, uneven paces, wrapped counters and any order of arrival.
- That the folders and lists follow the plan and the ledger, so that a withdrawal shows before its replacement and a repeated card makes no work. Drawn mixes of late images, corrections and calendars compare the whole program with a plain model, which shares only its grouping.
- That no set is lost or delivered twice. Simulated kills, power cuts and disk failures try this, and so do real kills.
- Which of two contradicting uploads wins, recognizing one that was cut short, and that a correction lasts.
- That uploading an image again restores its lost copy.
- That a set names the ones that it replaces, and that problems.txt names each settled upload that couldn't be taken.
- The options, reading records and the calendar, following changes to it, settling and watching files, and the checks at the start.

## What's checked as it runs

Each time that the saved state is read, its checksum is checked, and so are the rules that the ledger's sets are complete, have one camera and share no image, and that the catalog's two indexes agree. The saved bookings have a checksum too.
