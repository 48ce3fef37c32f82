# Exposure Sets as They Land

Real estate photographers shoot each view several times at different brightnesses, and then upload whole cards in no particular order. This Linux program watches those uploads. It groups the images into sets of dark, normal and bright exposures, matches each set to an appointment in a booking calendar, and delivers it to that appointment's editor. It lists whatever it can't deliver.

## Try it

Build it with `stet build`, which writes tmp/main. Then run this from the project's folder:

```sh
mkdir -p tmp/demo/inbox/card && cd tmp/demo
cat > bookings.csv <<END
booking,camera,start,end,editor
1042-elm-st,r5-a,2027-01-08 10:00,2027-01-08 11:00,maya
END

shoot() {
  echo "pixels of $1" > inbox/card/IMG_$1.CR3
  printf 'camera: r5-a\ncounter: %s\ntime: 2027-01-08 %s\nexposure: %s\n' "$@" > inbox/card/IMG_$1.txt
}
shoot 9998 10:15:00 -2; shoot 9999 10:15:01 0; shoot 0001 10:15:01 +2; shoot 0002 10:17:30 -2

../main --inbox inbox --calendar bookings.csv --out out --once
ls out/editors/maya/1042-elm-st/set-000001  # bright.cr3 dark.cr3 normal.cr3 set.txt
cat out/incomplete.txt  # 2027-01-08 10:17:30 R5-A cr3 #2 (1042-elm-st): lacks normal and bright
```

Without `--once`, the watcher keeps following the inbox and the calendar, and a signal may stop it at any point. It exits with 2 if it can't start. With `--once`, it exits with 1 if a failure left work undone.

| Option | Default | Meaning |
|-|-|-|
| `--settle` | 5s | How long a file has to stay unchanged before it's read |
| `--gap` | 10s | The longest pause between two shots of a set |
| `--slack` | 30m | How long before or after its appointment a set may be shot |
| `--bracket` | none | The exposures that a camera shoots, as "Brackets" explains |

## Words used here

- A **record** is the text file that gives an image's camera, counter, time and exposure.
- A **frame** is one press of the shutter, in one file format. It's known by its camera, counter, time and format, so a damaged image and its good copy are two images of one frame.
- An image is **taken** once the watcher has accepted it and saved its own copy. What a camera does is called shooting.
- What's **on record** is each frame's current image, with the record that it was taken with. It stays on record after the upload has left the inbox.
- A **set** is the images of one view, and a **bracket** is the list of exposures that a camera shoots for each view.

## Daily use

### Uploading

Copy each card into a new folder in the inbox. The watcher only reads the inbox, which may have any folders in it. Images may come in any order, any amount late, and more than once.

The record of IMG_1.CR3 is IMG_1.CR3.txt or IMG_1.txt, with the four lines shown above. An exposure is `dark`, `normal` or `bright`, or a compensation in stops, whose sign decides.

### The calendar

The calendar is a CSV file with a line for each camera at each booking. It needs these columns, and may have others.

| Column | Meaning |
|-|-|
| booking | A name that's never used for another booking |
| camera | The camera's name, as its records give it |
| start, end | When the camera was there, as in `2027-01-08 10:00` |
| editor | Who gets the booking's sets |

Here and in the records, a time without an offset is in the machine's zone, which has to be the same for every run. A set goes to its camera's nearest appointment within the slack.

You may clear old bookings from the calendar. The watcher remembers each one that it has read, and a new set that's nearest to a cleared one waits as "(no booking)". To deliver it, put the booking back, or cover its time with another.

### What editors get

Each complete set appears all at once in the output folder, as editors/EDITOR/BOOKING/set-N/. Its images are named for their exposures, and set.txt describes them. The editor may change the folder or move it away.

A late image, a correction or a change to the calendar can withdraw a set. The editor then finds set-N.WITHDRAWN.txt in its place, and its folder moves to withdrawn/set-N/ with any work that was saved in it. Only then does a replacement appear, and its set.txt names the sets that it replaces.

### The three lists

These are at the top of the output folder.

- **incomplete.txt** has the incomplete sets, each with the exposures that it lacks.
- **unassigned.txt** has the complete sets that match no appointment, or several, or one that was cleared.
- **problems.txt** has the files that can't be used, and the work that has failed and will be tried again.

### Clearing the inbox

Read problems.txt first. It names each settled upload that isn't safely taken, or its folder if that can't be read. Keep what it names, and whatever is still arriving. The rest may go, because .exposures/ in the output folder has a copy of every image that was taken, along with all that the watcher remembers. Never remove that folder.

**problems.txt can be out of date, and even empty,** in two cases.

- No watcher is running. One that can't start leaves the list as it was.
- The list can't be written. Standard error then gets one line with `problems.txt: this list is out of date, so don't clear the inbox`, which also replaces the list if there's room. A watcher keeps trying, and `--once` exits with 1.

To be sure, stop the watcher and run it with `--once`. If that exits with 0, the list is up to date.

## Brackets

Without a bracket, a set has three images, and timing decides where it begins. With one, it may have up to nine, and their order decides. A record gives its bracket in a fifth line, in the order that the camera shoots:

```
camera: r5-a
counter: 9999
time: 2027-01-08 10:15:01
exposure: -4
bracket: 0 -4 -2 +2 +4
```

- The line has 3, 5, 7 or 9 different values from -20 to +20, as decimals or fractions, separated by spaces, commas or both. The exposure has to be one of them, and not a name. All are rounded to a tenth of a stop, with halves away from zero, so -2/3, -0.67 and -0.7 are one value. A record that breaks these rules is listed as a problem, and its image isn't taken.
- Frames with the same camera, format and bracket are grouped among themselves. A frame joins the set of the one before it if it's N places later in the bracket, its counter is N later, and it was shot at most N gaps later. A set is complete when it has every place.
- The middle value by size is normal, whatever its sign. Going darker come dark, dark2, dark3 and dark4, and going brighter, bright, bright2, bright3 and bright4. So this image is delivered as dark2.cr3, and set.txt gives `-4 EV` after its time. A set without it is listed with `lacks dark2 (-4)`.

To give a camera's bracket just once, start the watcher with `--bracket "r5-a=0 -4 -2 +2 +4"`. Each camera may have one. Its name is what comes before the last `=`, and both parts are read as in a record.

- An image from that camera gets the bracket as it's taken, unless its record has its own line.
- If its exposure is a name, or isn't one of the values, it isn't taken, and problems.txt shows the option's bracket. It's tried again when you start with another bracket for that camera, or none.
- An image keeps the bracket that it was taken with, or stays without one, even if its card is uploaded again. So after a wrong option, the frames that happened to fit it need a repair.
- **A frame that arrives after you've changed the option gets the new bracket,** and so won't join the rest of its view. Send it as a correction, with its real bracket line in its record.

## Corrections and repairs

### Correcting an image or a record

An upload that contradicts what's on record is listed as a problem. To make it win, move the right image and record into a new folder in the inbox's corrections/. That also restores a good image that a copy with junk at its end has replaced.

- A correction has to keep either the image's contents or its frame, or it's taken as another image. To change both, send two corrections, one after the other.
- If its record has no bracket line and it gives a frame other contents, it keeps that frame's bracket, or stays without one. Any other correction without a line gets the option's current bracket, or none if its camera has no option.
- A correction whose exposure doesn't fit that bracket stays refused and listed, until you edit it or give it a new folder.
- A correction that still stands may be edited in place. **An interrupted copy over it looks like an edit,** so a record that's cut short and still reads may withdraw its set, until the whole record has come.
- Once an upload under another name has replaced a correction, nothing that's written under the old name changes anything. If it differs from what's on record, problems.txt asks for a new folder.
- An image that was copied over a taken one stays refused and listed while the old record is beside it, unless you send it as a correction. Any other refused upload outside corrections/ is judged again after each correction.

If the watcher's copy of an image is lost, upload that image again, or replace it by a correction.

### Repairing a card

A card needs a repair if it was taken with the wrong bracket, or with none. If its booking has been cleared, put that back first. Then start the watcher with the card's `--bracket`, and only then copy the card into a new folder in corrections/. Include the images, in every format. This repairs the card from "Try it":

```sh
# With no other watcher running:
mkdir -p inbox/corrections && cp -r inbox/card inbox/corrections/card-1
../main --inbox inbox --calendar bookings.csv --out out --once --bracket "r5-a=-2 0 +2"
```

The old sets are withdrawn, the images are regrouped, and each new set names those that it replaces. You can also add the line to the records in a copy, and move that in. If they have a wrong line already, edit that instead, since it wins over the option.

```sh
cp -r inbox/card repair
for record in repair/*.txt; do printf '\nbracket: -2 0 +2\n' >> "$record"; done
mkdir -p inbox/corrections && mv repair inbox/corrections/card
```

## Limits

problems.txt gives no warning of these, unless that's said.

**Corrections**
- A repair undoes whatever was mended since its files were uploaded, so repair from a copy that has the whole images and the corrected records. Old times send a set back to the wrong house. An image that was cut short comes back without the new bracket, which leaves two incomplete sets.
- Renaming a folder in corrections/ makes its corrections again, with the current `--bracket`, which can break up their sets.
- A correction covers only its own format. JPEGs that arrive later beside the old records still go to the wrong house.
- Let the watcher take each upload before you correct it. It takes waiting corrections first, in order of name, so card-9 wins over card-10. A damaged card that waits beside its correction may still be delivered.
- If an image first came with junk at its end, the good one is listed as "only a part", even as a correction.

**The calendar**
- A booking that the watcher hasn't read doesn't count, so its sets may go to a neighbor within the slack.
- A calendar that's saved more often than `--settle` is never read. A running watcher goes on with the last one, and a new one waits, and says so in problems.txt.
- One bad line, even a row of empty cells, sets the whole calendar aside. problems.txt names the line, but deliveries go on by the last good calendar.
- A damaged calendar that still reads is believed. A name that's cut short, or a no-break space after a camera, can send a set to the wrong place.
- Clear a booking's lines all together, and clear overlapping bookings together. Otherwise their sets may go to another booking, even after they were delivered.

**The output folder**
- It has to be on one file system, and links in it aren't followed.
- Stop the watcher before you move or restore it, or deliveries go on into the old one. Restore it whole. An older .exposures/state delivers sets twice, and without .exposures/bookings the cleared bookings are forgotten.
- A set has the watcher's group and umask, even under a setgid folder. So an editor with another account may be unable to change it.
- With 100,000 images on record, reacting to a change takes a second or two and about 200 MB, and repairing 10,000 of them takes under a minute.

## What's proved, and what's only tested

`stet prove` checks the proofs, which hold for every input. `stet test --scripts` runs the tests. The proofs are about the watcher's decisions and two lists that it saves: the catalog of the images on record, and the ledger of the delivered sets.

### The four promises of SPEC.md

1. **No image belongs to two sets.** It's proved that grouping puts each image in exactly one set, and that no two sets in the ledger share an image. That the editors' folders follow the ledger is only tested.
2. **No set mixes cameras.** This is proved of every set that the program can form. Reading the camera from a record is only tested.
3. **Uploading a card again creates no extra work.** It's proved that an image that's on record changes neither the catalog nor the ledger when it comes again outside corrections/, with the same record and bracket. The whole promise is only tested, including cards that were cut short or have since been corrected.
4. **An old set is withdrawn before its replacement appears.** It's proved that the ledger turns a set away while another has one of its images, or one that's being withdrawn has one of its frames. It's also proved that a set leaves the ledger only after its notice is written, unless it never reached its editor. That the folders change in that order is only tested.

### Also proved

**Grouping**
- No set repeats an exposure. A set is complete exactly when it has every exposure of its bracket, or all three if it has none. Otherwise it's said to lack just the missing ones.
- A complete set's frames follow each other by their counters, each within the gap of the last.
- With a bracket, a frame joins the set of the one before it exactly as "Brackets" says, and a complete set is in the bracket's order. The middle value is named normal, and a darker exposure always has a darker name.
- Frames without a bracket are grouped among themselves. Three that follow each other, with different exposures, become a set, unless a complete set takes one of them. They always do if they were shot over 2 seconds quicker than any earlier three that overlap them, and at most 2 seconds slower than any later three.

**Planning what to deliver, withdraw and list**
- Every set has just one outcome. It stays with its editor, is delivered to its one appointment, or is listed as incomplete or unassigned.
- A set is matched to its camera's nearest appointment within the slack. It waits only if there's none, or several tie, or a cleared booking is nearer still, or the next rule applies. One that was shot during an appointment is never matched to another.
- A set only goes to an appointment that was on at the time if it was shot during a cleared booking, or if the ledger finds that it replaces a set of one. The ledger always finds that if the old set is still in it and shares an image.
- A delivered set is withdrawn exactly when its images no longer make a set, or its appointment is no longer among the nearest. If its booking has been cleared, the calendar only withdraws it when another booking covers its time.

**The ledger**
- Every set in it is complete, and entering or withdrawing one leaves the others as they were.
- It turns a complete set away only in promise 4's cases, or while a set that comes before one of its images is being withdrawn. Those are the last sets that had the image or its frame, and any that the image has inherited.
- When it's told that an image has displaced another, the new one inherits all the sets that came before the other.
- A withdrawal saves the state before it writes the notice. A delivery prepares the set's folder, enters it in the ledger and saves the state, and only then moves it to the editor.

**The catalog**
- It has at most one image for each frame, and an image is only entered after the step that saves its copy.
- An image that has been taken never counts as new again with that record, even after it's replaced.
- An upload from outside corrections/ never displaces an image that's noted as restored. It never adds, removes or changes a frame's bracket, or its place in it.
- Once a correction is noted as replaced, whatever comes under its name leaves the catalog and the ledger as they were.

**Choosing a bracket**
- A record's own line always wins, and what's given for other cameras makes no difference. The next three rules are for records without a line.
- A correction under a new name that gives a frame in the catalog other contents is read with exactly that frame's bracket, or none if it has none.
- A new image of a new frame is read with exactly its camera's bracket, or none if it has no option. So is a correction under a new name, unless its frame last had other contents.
- An image that's on record with no bracket, or with one that's noted as the option's, is read the same way when it comes again in the same format outside corrections/, whatever the option now says.

### Only tested

- **The sets are the ones that the photographer meant.** Random shoots try abandoned attempts, missing frames, uneven paces, wrapped counters, frames with the same time and any order of arrival.
- **The folders and lists follow the plan and the ledger.** Random mixes of late images, corrections and calendars compare the whole program with a plain model, which shares only its grouping.
- **No set is lost or delivered twice.** Simulated kills, power cuts and disk failures try this, and so do real kills.
- **problems.txt names each settled upload that isn't safely taken,** whichever step fails.
- **The right upload wins, and a correction lasts.** That includes recognizing an image that was cut short or copied over another, noting what was restored or replaced, keeping a replaced image out, and restoring a lost copy.
- **A replacement names the old sets and waits for them,** however many corrections lie between them. It has no slack just when one of their bookings was cleared.
- **An image is taken with the bracket that was chosen for it,** or else is refused, and is tried again when it should be. The tests also cover noting which brackets came from the option, rounding stops and naming the files.
- **An older build's state opens** with nothing withdrawn, and its cards make no work.
- **The inputs are read correctly.** That covers the options, the records, the calendar and its changes, remembering cleared bookings, settling and watching files, and the checks at the start.

### Checked as it runs

Each time that the saved state is read, its checksum is checked. So are the rules that the ledger's sets are complete, have one camera and share no image, and that no frame in the catalog has two images. The saved bookings have a checksum too.

## Changing the program

NOTES.md has the rules that must always hold, and the finer ones that this page leaves out. Start reading at `Watcher.pass` in src/watcher.stet, which runs intake, grouping, plan, editors and lists in turn. Intake hands each upload to corrections.stet or ordinary_uploads.stet, and states.stet has what's saved between passes. The tests that run the whole program share the helpers in src/studio.tests.
