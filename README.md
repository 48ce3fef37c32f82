# Exposure Sets as They Land

A Linux watcher for real estate photos. It groups uploaded images into sets of dark, normal and bright exposures, or brackets of up to nine, matches each set to an appointment, and delivers it to that appointment's editor.

## Try it

Build it with `stet build`, which writes tmp/main. Then:

```sh
mkdir -p tmp/demo/inbox/card && cd tmp/demo
cat > bookings.csv <<END
booking,camera,start,end,editor
1042-elm-st,r5-a,2027-01-08 10:00,2027-01-08 11:00,maya
END

shoot() {
  echo "pixels of $1" > inbox/card/IMG_$1.CR3
  printf 'camera: r5-a\ncounter: %s\ntime: 2027-01-08 %s\nexposure: %s\n' "$@" > inbox/card/IMG_$1.txt
}
shoot 9998 10:15:00 -2; shoot 9999 10:15:01 0; shoot 0001 10:15:01 +2; shoot 0002 10:17:30 -2

../main --inbox inbox --calendar bookings.csv --out out --once
ls out/editors/maya/1042-elm-st/set-000001  # bright.cr3 dark.cr3 normal.cr3 set.txt
cat out/incomplete.txt  # 2027-01-08 10:17:30 R5-A cr3 #2 (1042-elm-st): lacks normal and bright
```

Without `--once` it keeps watching the inbox and the calendar, and may be stopped by a signal at any point. It exits with 2 if it can't start. With `--once` it exits with 1 if a failure left work undone.

| Option | Default | Meaning |
|-|-|-|
| `--settle` | 5s | How long a file has to stay unchanged before it's taken |
| `--gap` | 10s | The longest pause between two frames of a set |
| `--slack` | 30m | How long before or after its appointment a set may be shot |
| `--bracket` | none | A camera's bracket line, for its records that have none |

## What goes in

**The inbox** may have any folders in it, and is only read. Give each card a new folder. The record of IMG_1.CR3 is IMG_1.CR3.txt or IMG_1.txt, with the four lines shown above. An exposure is `dark`, `normal` or `bright`, or a compensation in stops, whose sign decides.

**A record may have a fifth line,** which gives its bracket's exposures in the order that the camera shoots them:

```
camera: r5-a
counter: 9999
time: 2027-01-08 10:15:01
exposure: -4
bracket: 0 -4 -2 +2 +4
```

- The line has 3, 5, 7 or 9 different values from -20 to +20, as decimals or fractions, separated by spaces, commas or both. The exposure has to be one of them, and not a name. All are rounded to a tenth of a stop, with halves away from zero, so -2/3, -0.67 and -0.7 are one value. A record that breaks these rules is listed as a problem, and its image isn't taken.
- Frames with the same camera, format and line are grouped among themselves. A frame joins the set of the one before it if it's N places later in the line, its counter is N later, and it was shot at most N gaps later. A set is complete when it has every place.
- The middle value by size is normal, whatever its sign. Going darker come dark, dark2, dark3 and dark4, and going brighter, bright, bright2, bright3 and bright4. So this image is delivered as dark2.cr3, and set.txt gives `-4 EV` after its time. A set without it is listed with `lacks dark2 (-4)`.

**To give a camera's bracket once,** start the watcher with `--bracket "r5-a=0 -4 -2 +2 +4"`. Each camera may have one. Its name is what comes before the last `=`, and both parts are read as in a record.

- An image from that camera gets the bracket as it's taken, unless its record has its own line.
- If its exposure is a name, or isn't one of the values, it isn't taken, and problems.txt shows the option's bracket. It's tried again when you start with another bracket for that camera, or none. But a correction that doesn't fit stays refused and listed, until you edit it or give it a new folder.
- An image keeps the bracket that it was taken with, or stays without one, even if its card is uploaded again. So after a wrong option, the frames that happened to fit it need a repair.
- **A frame that arrives after you've changed the option gets the new bracket,** and so won't join the rest of its view. Send it as a correction, with its real bracket line in its record.

**The calendar** has a line for each camera at each booking, and may have other columns. Give each booking a name that's never used again. Here and in the records, a time without an offset is in the machine's zone, which has to be the same for every run.

**Old bookings may be cleared** from the calendar. The watcher remembers each one that it has read, and a set that's nearest to a cleared one waits as "(no booking)". To deliver it, put the booking back, or cover its time with another. A booking that the watcher never read, or that was cleared before it began to keep .exposures/bookings, can't be allowed for, so its sets may go to a neighbor within the slack.

**To correct** a wrong record or a damaged image, move the right image and record into a new folder in the inbox's `corrections/`. That also restores a good image that a copy with junk at its end has replaced. Anywhere else, an upload that contradicts an earlier one is listed as a problem.

- An image that was copied over a taken one stays refused and listed while the old record is beside it, unless you send it as a correction. One that came with its own record is judged again after each correction.
- A correction that still stands may be edited in place. **An interrupted copy over it looks like an edit,** so a record that's cut short and still reads may withdraw its set, until the whole record has come.
- Once an upload under another name has replaced a correction, nothing that's written under the old name changes anything. If it differs from what's on record, problems.txt asks for a new folder.

**To repair a card** whose records have no line, and that was taken with the wrong bracket or none, start the watcher with the card's `--bracket`, and only then copy the card into a new folder in `corrections/`. Copying it over an earlier correction doesn't change its bracket. Include the images, in every format. If its booking has been cleared, put that back first, or the new sets will wait for it.

```sh
# With no other watcher running:
mkdir -p inbox/corrections && cp -r inbox/card inbox/corrections/card-1
../main --inbox inbox --calendar bookings.csv --out out --once --bracket "r5-a=-2 0 +2"
```

A correction without a line that gives a frame other contents keeps that frame's bracket, or stays without one, and is listed as a problem if its exposure doesn't fit. Any other gets the option's current bracket, or none if its camera has no option. To give it another, add the line to the records in a copy, and move that in. If they have a wrong line already, edit that instead.

```sh
cp -r inbox/card repair
for record in repair/*.txt; do printf '\nbracket: -2 0 +2\n' >> "$record"; done
mkdir -p inbox/corrections && mv repair inbox/corrections/card
```

The old sets are withdrawn, the images are regrouped, and each new set names those that it replaces. Outside `corrections/`, adding, removing or changing the line changes nothing, and problems.txt shows the bracket that's on record.

## What comes out

| In the output folder | |
|-|-|
| editors/EDITOR/BOOKING/set-N/ | A complete set, which appears all at once. The editor may change it or move it away. Its set.txt names any sets that it replaces |
| editors/EDITOR/BOOKING/set-N.WITHDRAWN.txt | The notice that a late image or a change to the calendar has withdrawn a set |
| withdrawn/set-N/ | That set's folder, with any work that was saved in it |
| incomplete.txt | The incomplete sets, each with the exposures that it lacks |
| unassigned.txt | The complete sets that match no appointment, or several, or one that was cleared |
| problems.txt | Files that can't be used, and work that has failed and will be tried again |
| .exposures/ | The watcher's state, the bookings that it has read, and its copy of every image. Keep it. If a copy is lost, upload that image again, or replace it by a correction |

The output folder has to be on one file system, and links in it aren't followed. With 100,000 images on record, reacting to a change takes about a second and 200 MB, and repairing 10,000 of them about 40 seconds.

**Before you clear the inbox,** read problems.txt. It names each settled upload that isn't safely taken, or its folder if that can't be read. If a failure stops the work, as when there's no room to save the state, it gives that too. Keep what it names, and whatever is still arriving.

**If even that list can't be written,** standard error gets a line with `problems.txt: this list is out of date, so don't clear the inbox`, and `--once` exits with 1. The list is replaced by that line if there's room, and otherwise stays as it was, **so it may be empty.** A watcher logs the line once, and keeps trying. The list is also out of date while no watcher is running, as after one that exited with 2. To be sure, stop the watcher and run it with `--once`: if that exits with 0, the list is up to date.

## What's proved

**Grouping**
- Each image is in exactly one set, and no set mixes cameras or repeats an exposure.
- A set is complete exactly when it has every exposure in its bracket line, or all three if it has no line. Otherwise it's said to lack just the missing ones.
- A complete set's frames follow each other by their counters, each within the gap of the last.
- With a line, a frame joins the set of the one before it exactly when its place, counter and time fit, as "What goes in" describes. A complete set has each of the line's exposures once, in the line's order.
- A line's middle value is named normal, a darker exposure always has a darker name, and no two have the same one.
- Frames without a line are grouped among themselves. Three that follow each other, with different exposures, become a set, unless a complete set takes one of them. They always do if they were shot over 2 seconds quicker than any earlier three that overlap them, and at most 2 seconds slower than any later three.

Three parts of grouping are only tested: counting frames across a wrap, ordering frames that have the same time, and which leftover frames without a line share an incomplete set.

**Matching and planning**

The watcher first plans what to deliver, withdraw and list. These rules are about that plan.
- A set is matched to its camera's nearest appointment within the slack. It waits only if there's none, or several tie, or a cleared booking is nearer still. One that was shot during an appointment is never matched to another.
- The exception is a set that replaces one whose booking has been cleared. It gets no slack, so it only goes to an appointment that was on at the time. That's proved if it shares an image with the old set, until that one has been withdrawn. The other cases are only tested, and so is that every other replacement keeps its slack.
- A set that was shot during a cleared booking only goes to an appointment that was on at the time.
- Every set has just one outcome: it stays with its editor, is delivered to its one appointment, or is listed as incomplete or unassigned.
- A delivered set is withdrawn exactly when its images no longer make a set, or its appointment is no longer among the nearest. If its booking has been cleared, the calendar only withdraws it when another booking covers its time.

Reading the calendar and remembering cleared bookings across runs are only tested. So is carrying the plan out, apart from what follows.

**Delivering and withdrawing**

The ledger is the watcher's saved list of delivered sets.
- In the ledger, every set is complete and no image is in two sets.
- The ledger turns a complete set away exactly when another set has one of its images, or one that's being withdrawn has another copy of one of its frames, or comes before one of its images. That's the last set that had the image or its frame, and any that it has inherited.
- When the ledger is told that an image has displaced another, the new one inherits all the sets that came before the other. Telling it, and keeping them until the replacement is delivered, are only tested.
- Entering or withdrawing a set leaves the ledger's other sets as they were.
- A withdrawal saves the state, then writes the notice, and only then takes the set out of the ledger. A set that never reached its editor needs no notice.
- A delivery prepares the set's folder, enters it in the ledger and saves the state, and only then moves it to the editor.

The last two are about the order of the steps. Which files those steps touch, what's in them, and that they outlast a power cut are only tested.

**Repeated cards**

The catalog is the watcher's saved list of the images that it has taken.
- It has at most one image for each frame in each format.
- Outside corrections/, uploading an image again with the same record leaves the catalog as it was, as long as it's read with the same bracket.
- An image that has been taken never counts as new again with that record, even after it's replaced. Keeping a replaced one out is only tested.
- Once a correction has restored an image, no upload from outside corrections/ displaces it. Noticing that a correction restores one is only tested.
- Once a correction has been noted as replaced, whatever comes under its name leaves the catalog and the ledger as they were. Noting that is only tested.
- An upload from outside corrections/ never adds, removes or changes the bracket line of a frame in the catalog, or its place in that line. That holds whatever `--bracket` says.

**A camera's bracket**
- A record's own line always wins, and what's given for other cameras makes no difference to how a record is read.
- A correction under a new name, with no line, that gives a frame in the catalog other contents is read with exactly that frame's bracket, or none if it has none.
- A new image of a new frame is read with exactly its camera's bracket if its record has no line, and with none if the camera has no option. So is a correction under a new name, unless its frame last had other contents.
- An image that's on record with a bracket from the option, or with none, is read the same way when it's uploaded again, whatever the option now says. That's for a repeat outside corrections/, in the same format and with no line.

These prove which bracket is chosen. That the image is then taken with it, or refused if its exposure doesn't fit, is only tested. So are reading the option, remembering which brackets came from it, trying an image again, keeping a correction that didn't fit refused, and keeping an old correction from being made with a new bracket.

## What's only tested

- That the sets are the ones that the photographer meant, on drawn shoots with abandoned attempts, missing frames, uneven paces, wrapped counters and any order of arrival.
- That the folders and lists follow the plan and the ledger, so that a withdrawal shows before its replacement and a repeated card makes no work. Drawn mixes of late images, corrections and calendars compare the whole program with a plain model, which shares only its grouping.
- That no set is lost or delivered twice. Simulated kills, power cuts and disk failures try this, and so do real kills.
- Which of two contradicting uploads wins, recognizing one that was cut short, and that a correction lasts.
- That an image which was copied over a taken one stays refused.
- That uploading an image again restores its lost copy, and that only a correction replaces an image whose copy is lost.
- That an older build's state opens with nothing withdrawn, and that its cards make no work.
- Rounding stops, writing them in set.txt and the lists, and saving each image under its exposure's name.
- That a set names the ones that it replaces, however many corrections lie between them.
- That problems.txt names each settled upload that isn't safely taken, whichever step fails.
- The options, reading records and the calendar, following changes to it, settling and watching files, and the checks at the start.

## What's checked as it runs

Each time that the saved state is read, its checksum is checked, and so are the rules that the ledger's sets are complete, have one camera and share no image, and that the catalog's two indexes agree. The saved bookings have a checksum too.
