# Notes

## Open questions
None.

## What must always hold
1. No image belongs to two sets.
2. No set mixes cameras.
3. Editors get only complete sets, and any other set is listed with the exposures that it lacks. No image is dropped.
4. A set goes to the appointment at which it was shot. If that's in doubt, it waits.
5. Uploading a card again creates no extra work. It never undoes a correction, and never delivers a set twice.
6. An old set is explicitly withdrawn before its replacement appears, however many corrections lie between them.
7. A crash or a power cut neither loses a set nor delivers one twice.
8. Clearing a booking that the watcher has read never hands a set shot during it to a booking that wasn't on at the time.
9. An older build's output folder still opens, and upgrading alone withdraws nothing. Uploading one of its cards again makes no work.
10. A set whose records give a bracket is delivered only with each of its exposures exactly once, shot one after another in the line's order. A darker image never has a brighter name.
11. `--bracket` never overrides a record's own line, and never affects another camera.
12. Giving, changing or dropping `--bracket` doesn't by itself change the bracket of any image that's already been taken.
13. Whenever problems.txt can be written, it names each settled upload that isn't safely taken.

## Other rules
- Without a bracket line, a complete set is three frames with consecutive counters, in any order of exposure. A bracket of five gives at most one, and its other frames are listed as incomplete.
- A partial retake, such as dark, normal, normal, bright, makes no set. Both halves are listed as incomplete.
- Without the line, timing decides where a set begins. So two views shot at seconds 0, 8, 9 and 12, 20, 21 give one set that mixes them, of 8, 9 and 12.
- An image may be any amount late. So the watcher keeps its copy of every image for good, and abandoned attempts stay listed.
- If an image without the line fits two complete sets, the earlier one gets it, unless the later one was shot in over 2 seconds less and doesn't itself give way to a third.
- Without the line, two frames with one missing between them are listed as one set only if they're within the gap of each other.
- A bracket's values are rounded before they're checked, so 20.04 is +20. They have no exponent and no `EV`, though the exposure may end in `EV`.
- Outside corrections/, a longer or shorter copy of an image is refused too if its record has another line or place than the one on record. So is an image that a correction has displaced, or the rest of one whose record was corrected, whatever line it comes with.
- An image that an older build took is on record with no bracket, even if its record had the line. It needs a correction like any other. If it came as one, writing its files again counts as adding the line.
- Outside corrections/, a record without a line is read with the bracket that its frame has on record, or with none, whatever `--bracket` now says. So a repeated card isn't a problem, and the rest of an image that was cut short still completes it. If the frame has never had a bracket without a line, the option has to give the same one.
- A shot's second format is another frame, so if it's late it gets the new bracket.
- A correction without a line that gives a frame other contents keeps the frame's bracket, even one that came from a line. That goes for a frame whose image has been corrected to another, too, so two images can be swapped.
- Any other correction without a line gets the bracket that the option gives as it's taken. With no option for its camera, it removes its image's bracket.
- A correction that didn't fit only counts as edited if the bytes of its image or its record change. Touching it, or restoring it from a backup, leaves it refused.
- Sets that are delivered together are numbered by camera, format and time, whatever their lines.
- A counter may wrap to 0 or 1 after any value from 255 up that's one below a power of ten or of two. So a missing #0 may not be noticed, and its arrival can regroup a set.
- There's no list of image formats. Any file with a record is an image, apart from the extensions below, and .jpg and .jpeg are two formats.
- A set has one file format, so shooting RAW and JPEG gives a set of each. An image keeps the extension that it first came with, unless a correction gives it another.
- Cameras' names ignore ASCII case, and have to tell two bodies of one model apart.
- A local time that the clocks skip or repeat takes the offset from before the change.
- A set is matched by the time of its first frame. An appointment includes its start and not its end. Outside them all, the nearest within the slack wins, and a tie waits.
- A delivered set follows changes to its booking, and moves to another that comes to be nearer. It stays put if a second booking only ties with its own, as when both cover its time.
- A cleared booking is one that the watcher has read in a good calendar, in any run, and whose name has since left it. It counts for good, with the lines that it last had. One that only ties holds nothing up, so a booking can be renamed.
- If a booking is cleared, its sets stay delivered, unless another booking covers their time. That includes one that has its number, and has only failed to be moved to its editor's folder. A set that replaces one of them gets no slack, so it waits until a booking covers it or the old one is put back.
- Nothing marks a canceled booking, so it's cleared like any other. Removing only some of a booking's lines is a change to it, which withdraws their sets.
- A calendar that's faulty or missing stops the watcher from starting. If it turns so later, the last good one holds.
- While a program has the calendar open for writing, as a spreadsheet may until it's closed, the last good one holds, and that's reported. If `--calendar` names a link, that goes for the file that it leads to.
- If the calendar is still being saved at the start, the watcher waits for it, and `--once` takes nothing and exits with 1.
- While that or a failure stops a pass, problems.txt names every upload that the saved state doesn't show as taken, even one that's unsettled or a repeat. If the state can't be read, that's all of them.
- `--gap` and `--slack` apply to all the images on record, so changing them can withdraw old sets.
- A file isn't taken while a program has it open for writing. Linux only tells that to the file's owner or root, on a local disk.
- Each card needs a new folder. If one is copied over another's files, a new image that settles beside the old record is refused as a rule. But in another format, or in corrections/, it goes to the old record's appointment.
- A record has no checksum, so the longer of two copies that begin alike is taken for the whole one, even if its added bytes are junk.
- An upload that was cut short and closed can't be told from a whole one, and may be delivered. The whole image then replaces it.
- A correction may restore any image that its frame has had, even one that's a part of the image on record. Any other correction that's a part is listed as a problem. A frame is a camera, counter, time and format, so undo a correction to one of those first.
- A restored image is only replaced by another correction. Any longer copy of it that comes outside corrections/ is listed as a problem.
- After a correction, the refused uploads that are still in the inbox, outside corrections/, are judged again, unless they were copied over a taken image. Of two corrections to one image, the one that's taken last wins.
- A correction is made once, however often its files are written again, and whatever `--bracket` says by then. To go back to it, or to give it another bracket, put it under another name or folder in corrections/.
- A correction's name is its image's path. It counts as replaced once any upload under another name has displaced its image or changed its record, even if that's later undone. An identical correction doesn't replace it.
- An image counts as copied over a taken one if the last file at its path was that one, or a part of it that isn't all zeros, and the record's file hasn't been written since. If it's refused, that's remembered for good. With that camera, counter and time it only comes in as a correction, even from another folder, and so does any other image under its path. An older build didn't note how a refused image came, so each that's still in the inbox counts as copied over.
- An image that a correction has displaced only comes back to its frame as a correction. So does its old record with the rest of that image, or with another that's copied over its file. A part of it that its frame never had is always refused. With another time, the image is taken as a new one, even outside corrections/.
- A record that was cut short and still reads, as `0` for `0.7` or without its bracket line, needs a correction.
- A correction has to keep either the image's contents, or its camera, counter, time and format. Otherwise it's taken as another image, so make such a change in two steps.
- A file that's rewritten with the same size, time and inode, as `cp -p` can do, isn't read again until it's touched.
- Uploading an image again restores its copy in .exposures/originals, if that's missing. A file that has just stayed in the inbox has to be touched. Until the copy is back, an upload from outside corrections/ that has to be compared with it is listed as failed.
- A correction isn't compared with an image whose copy is lost, so it's taken even if it's only a part of that image. The lost image then only comes back as a correction, and doesn't hold up the shot's other formats.
- An empty image, or a record of over 16 MiB, is listed as a problem.
- In the inbox, links, hidden names and names that end in ~ are ignored. So are the extensions part, partial, filepart, crdownload, tmp, xmp, thm, ctg, wav, db, ini, md5, sha1, sha256, mhl, json, xml, aae, dop and pp3. Any such file that's already on record stays there.
- The inbox is also listed once a minute, for network disks, and failed work is tried again at least that often.
- `--once` waits for the settling time once, and leaves a file that changed meanwhile for the next run.
- A set replaces the last ones that had its images or their frames, and any that the images which they displaced would have replaced. Where an older build took both steps of a correction, that link is missing.
- A set that's withdrawn before it ever reached its editor gets no notice, though its replacement names it.
- Only one watcher can use an output folder at a time.
- It doesn't start if its state or its saved bookings are damaged, or if there's an editors/ folder and no state. So make the editors' folders only after the first start.
- It doesn't start in a time zone whose winter or summer offset differs from that of its first start. Removing .exposures/zone accepts the new zone. The images on record keep their times, so first give the old bookings offsets, or their sets are withdrawn.
- A watcher that can't start leaves problems.txt as it was.
