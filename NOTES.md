# Notes

## Open questions
- Is a set always three exposures? This assumes so. A bracket of five gives at most one complete set, and its other frames are listed as incomplete.
- The spec gives no format for the records or the calendar, and doesn't say who picks the editor. Here a record is `key: value` lines, and the calendar is a CSV file whose bookings each name a camera and an editor.
- How late may an image be? With no limit given, the watcher keeps its copy of every image for good, so the output folder only grows, and abandoned attempts stay listed.
- May a set be put together from a partial retake, such as dark, normal, normal, bright? Here it isn't, since the camera may have moved. Both halves are listed as incomplete.
- Can the records say where a bracket begins? Without that, timing decides. A photographer who moves on faster than the frames of a slow view can get a set that mixes two views. Two views shot at seconds 0, 8, 9 and 12, 20, 21 give one set, of 8, 9 and 12.
- Can the calendar keep old bookings, or mark the canceled ones? One that's cleared looks like one that never took place, so a set that's first completed after that may go to a neighboring appointment within the slack. Clearing only some of a booking's lines withdraws their sets.
- May a card be copied over another's files? This advises against it. If a new image settles beside the old record before its own arrives, it's refused as a rule. But in another format, or in corrections/, it can't be told from a true upload, and goes to the old record's appointment.
- Which formats are images? Here it's any file with a record, apart from the extensions below. So a .md5 or .json beside each image gives the editor a set of those, and .jpg and .jpeg are two formats. A list of formats would stop that, but would turn away a new camera's.
- Can the records give each image's size or checksum? Without that, the longer of two copies that begin alike is taken for the whole one. So a copy with bytes added replaces a good image, and no correction can undo that.

## What must always hold
1. No image belongs to two sets.
2. No set mixes cameras.
3. Editors get only complete sets, and any other set is listed with the exposures that it lacks. No image is dropped.
4. A set goes to the appointment at which it was shot. If that's in doubt, it waits.
5. Uploading a card again creates no extra work.
6. An old set is explicitly withdrawn before its replacement appears.
7. A crash or a power cut neither loses a set nor delivers one twice.

## Other rules
- A complete set is three frames with consecutive counters, in any order of exposure.
- If an image fits two complete sets, the earlier one gets it, unless the later one was shot in over 2 seconds less and doesn't itself give way to a third.
- Two frames with one missing between them are listed as one set only if they're within the gap of each other.
- A counter may wrap to 0 or 1 after any value from 255 up that's one below a power of ten or of two.
- A set has one file format, so shooting RAW and JPEG gives a set of each. An image keeps the extension that it first came with, unless a correction gives it another.
- Cameras' names ignore ASCII case, and have to tell two bodies of one model apart.
- A local time that the clocks skip or repeat takes the offset from before the change.
- A set is matched by the time of its first frame. An appointment includes its start and not its end. Outside them all, the nearest within the slack wins, and a tie waits.
- A delivered set follows changes to its booking, and moves to another that comes to be nearer. It stays put if a second booking only ties with its own, as when both cover its time.
- If a booking is removed from the calendar, its sets stay delivered, unless another booking covers their time. A set that replaces one of them gets no slack, so it waits until a booking covers it or the old one is put back.
- A calendar that's faulty or missing stops the watcher from starting. If it turns so later, the last good one holds.
- While a program has the calendar open for writing, as a spreadsheet may until it's closed, the last good one holds, and that's reported. This isn't noticed if `--calendar` names a link.
- If the calendar is still being saved at the start, the watcher waits for it, and `--once` does nothing and exits with 1.
- `--gap` and `--slack` apply to all the images on record, so changing them can withdraw old sets.
- A file isn't taken while a program has it open for writing. Linux only tells that to the file's owner or root, on a local disk.
- An upload that was cut short and closed can't be told from a whole one, and may be delivered. The whole image then replaces it, and is never replaced by a part. A correction that's a part of the image on record is listed as a problem.
- After a correction, the refused uploads that are still in the inbox, outside corrections/, are judged again. Of two corrections to one image, the one that's taken last wins.
- A correction is made once, however often its files are written again. To go back to it, put it under another name or folder in corrections/.
- An image that a correction has displaced only comes back as a correction. So does its old record with the rest of that image, or with another that's copied over its file. A part of it is always refused.
- A record that was cut short and still reads, as `0` for `0.7`, needs a correction.
- A correction has to keep either the image's contents, or its camera, counter, time and format. Otherwise it's taken as another image, so make such a change in two steps.
- A file that's rewritten with the same size, time and inode, as `cp -p` can do, isn't read again until it's touched.
- An empty image, or a record of over 16 MiB, is listed as a problem.
- In the inbox, links, hidden names and names that end in ~ are ignored. So are the extensions part, partial, filepart, crdownload, tmp, xmp, thm, ctg, wav, db and ini.
- The inbox is also listed once a minute, for network disks, and failed work is tried again at least that often.
- `--once` waits for the settling time once, and leaves a file that changed meanwhile for the next run.
- A set that's withdrawn before it ever reached its editor gets no notice, though its replacement names it.
- Only one watcher can use an output folder at a time.
- It doesn't start if its state is damaged, or if there's an editors/ folder and no state. So make the editors' folders only after the first start.
- It doesn't start in a time zone whose winter or summer offset differs from that of its first start. Removing .exposures/zone accepts the new zone. The images on record keep their times, so first give the old bookings offsets, or their sets are withdrawn.
