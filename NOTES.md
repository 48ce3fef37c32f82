# Notes

## What must always hold
1. No image belongs to two sets.
2. No set mixes cameras.
3. Editors get only complete sets, and any other set is listed with the exposures that it lacks. No image is dropped.
4. A set goes to the appointment at which it was shot. If that's in doubt, it waits.
5. Uploading a card again creates no extra work. It never undoes a correction, and never delivers a set twice.
6. An old set is explicitly withdrawn before its replacement appears, however many corrections lie between them.
7. A crash or a power cut neither loses a set nor delivers one twice.
8. Clearing a booking that the watcher has read never hands a set shot during it to a booking that wasn't on at the time.
9. An older build's output folder still opens, and upgrading alone withdraws nothing. Uploading one of its cards again makes no work.
10. A set whose records give a bracket is delivered only with each of its exposures exactly once, shot one after another in the line's order. A darker image never has a brighter name.
11. `--bracket` never overrides a record's own line, and never affects another camera.
12. Giving, changing or dropping `--bracket` doesn't by itself change the bracket of any image that's already been taken.
13. Whenever a watcher that has started can write problems.txt, the list names each settled upload that isn't safely taken.

## Other rules

### The inbox
- Links, hidden names and names that end in ~ are ignored. So are the extensions part, partial, filepart, crdownload, tmp, xmp, thm, ctg, wav, db, ini, md5, sha1, sha256, mhl, json, xml, aae, dop and pp3.
- Any other file with a record is an image, and its extension is its format, so .jpg and .jpeg are two. An image keeps the format that it first came with, unless a correction gives it another.
- An empty image, or a record of over 16 MiB, is listed as a problem.
- A file isn't taken while a program has it open for writing. Linux only tells that to the file's owner or root, on a local disk.
- A file that's rewritten with the same size, time and inode, as `cp -p` can do, isn't read again until it's touched.
- The inbox is also listed once a minute, for network disks, and failed work is tried again at least that often.
- `--once` waits for the settling time once, and leaves a file that changed meanwhile for the next run.

### Records and brackets
- Cameras' names ignore ASCII case, and have to tell two bodies of one model apart.
- A local time that the clocks skip or repeat takes the offset from before the change.
- A bracket's values are rounded before they're checked, so 20.04 is +20. They have no exponent and no `EV`, though the exposure may end in `EV`.
- Outside corrections/, a record without a line is read with the bracket that its frame has on record, or with none, whatever `--bracket` now says. If the frame has only ever had its bracket from a line, the option has to give the same one.
- Outside corrections/, an upload with another bracket or place than its frame has on record is refused, even if it's a longer or shorter copy, and problems.txt shows the bracket on record.
- A shot's second format is another frame, so if it's late it gets the option's new bracket.

### Grouping
- A set has one format, so shooting RAW and JPEG gives a set of each.
- A counter may wrap to 0 or 1 after any value from 255 up that's one below a power of ten or of two. So a missing #0 may not be noticed, and its arrival can regroup a set.
- Abandoned attempts stay listed for good, since their images may only be late.
- Without a bracket, a complete set is three frames with consecutive counters, in any order of exposure. So a view of five gives at most one, and a partial retake, such as dark, normal, normal, bright, gives none. The other frames are listed as incomplete. Two with one missing between them are listed together only if they're within the gap of each other.
- If an image without a bracket fits two complete sets, the earlier one gets it, unless the later one was shot in over 2 seconds less and doesn't itself give way to a third. So two views shot at seconds 0, 8, 9 and 12, 20, 21 give one set that mixes them, of 8, 9 and 12.

### The calendar
- A set is matched by the time of its first frame. An appointment includes its start and not its end.
- A calendar that's faulty or missing stops the watcher from starting. If it's still being saved at the start, the watcher waits for it, and `--once` takes nothing and exits with 1.
- Later, the last good calendar holds while the file is faulty, missing or open for writing, as a spreadsheet may keep it, and that's reported. If `--calendar` names a link, that goes for the file that it leads to.

### Cleared bookings
- A booking is cleared once its name has left the calendar, if the watcher has read it in a good calendar in any run. Nothing marks a canceled booking, so it's cleared like any other. Removing only some of its lines is a change to it, which withdraws their sets.
- A cleared booking counts for good, with the lines that it last had. One that only ties holds nothing up, so a booking can be renamed.
- Its sets stay delivered unless another booking covers their time, and so does one that has its number and has only failed to be moved to its editor. A set that replaces one of them gets no slack.

### Deliveries and replacements
- Sets that are delivered together are numbered by camera, format and time, whatever their brackets.
- A delivered set follows changes to its booking, and moves to another that comes to be nearer. It stays put if a second booking only ties with its own, as when both cover its time.
- `--gap` and `--slack` apply to all the images on record, so changing them can withdraw old sets.
- A set replaces the last ones that had its images or their frames, and any that the images which they displaced would have replaced. It names even one that was withdrawn before it reached its editor, and so got no notice.

### Uploads that were cut short or copied over
- A record has no checksum, so an image that was cut short and closed may be delivered. The longer of two copies that begin alike is taken for the whole one and replaces the other, even if its added bytes are junk.
- A record that was cut short and still reads, as `0` for `0.7` or without its bracket line, needs a correction.
- An image counts as copied over a taken one if the last file at its path was that one, or a part of it that isn't all zeros, and the record's file hasn't been written since. If it's refused, that's remembered for good. With that camera, counter and time it only comes in as a correction, even from another folder, and so does any other image under its path.
- A new image that settles beside an old record in another format, or in corrections/, isn't refused. It goes to the old record's appointment.

### Corrections
- A correction's name is its image's path. It's made once, however often its files are written again, and whatever `--bracket` says by then. To go back to it, or to give it another bracket, use a new name.
- Of two corrections to one image, the one that's taken last wins. A correction counts as replaced once any upload under another name has displaced its image or changed its record, even if that's later undone. An identical correction doesn't replace it.
- A correction that didn't fit only counts as edited if the bytes of its image or its record change, and not if it's touched or restored from a backup.
- A correction may restore any image that its frame has had, even a part of the one on record. Any other correction that's only a part is listed as a problem. If the frame itself was corrected, undo that first. A restored image is only replaced by another correction, and a longer copy from anywhere else is listed as a problem.
- An image that a correction has displaced only comes back to its frame as a correction, whatever bracket line it comes with. So does a corrected record that comes with the rest of its image. A part of a displaced image that its frame never had is always refused. But a displaced image that comes with another time is taken, even outside corrections/.

### The watcher's copies
- Uploading an image again restores its lost copy in .exposures/originals, but a file that has just stayed in the inbox has to be touched. Until then, an upload from outside corrections/ that has to be compared with it is listed as failed.
- A correction isn't compared with an image whose copy is lost, so it's taken even if it's only a part of that image. That image then only comes back as a correction, and doesn't hold up the shot's other formats.
- A damaged copy isn't noticed. It's delivered as it is, beside a set.txt with the good image's SHA-256, and uploading the image again only mends it once the copy has been deleted.

### Starting and failing
- Only one watcher can use an output folder at a time. A copy of the folder counts as another, even at the same path.
- It doesn't start if its state or its saved bookings are damaged, or if there's an editors/ folder and no state. So make the editors' folders only after the first start.
- It doesn't start in a time zone whose winter or summer offset differs from that of its first start. Removing .exposures/zone accepts the new zone. The images on record keep their times, so first give the old bookings offsets, or their sets are withdrawn.
- While a failure or the wait for the calendar stops a pass, problems.txt gives the cause, and names every upload that the saved state doesn't show as taken, even one that's unsettled or a repeat. If the state can't be read, that's all of them.

### Older builds' folders
- An image that was taken before bracket lines were read is on record with no bracket, even if its record had the line. It needs a correction like any other. If it came as one, writing its files again counts as adding the line.
- If a build didn't note how a refused image came, each one that's still in the inbox counts as copied over.
- If a build that didn't pass sets on to a displacing image took both steps of a correction, the new set doesn't count as replacing the old one.
- A booking that was cleared before .exposures/bookings was kept counts as never read.
