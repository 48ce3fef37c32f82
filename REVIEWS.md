# Reviews

Bugs 1 to 6 have since been fixed, and the owner has settled case 3.

## 2027-01-08, of e016396

Tried on the built program, with `--once` and while watching:
- Odd options, times, file names and calendars, a wrap inside one second, links, a damaged state, a blocked withdrawal, and an inbox that's replaced.
- Corrections and repairs, mixed with files that were cut short or copied over, second formats and a changing `--bracket`.
- 150 random histories of eight runs, against a separate model of each image's bracket. All agreed.
- 99,000 images. Taking them took 68 s, an idle run 1 s, repairing 10,000 took 20 s, and 40,000 more took 74 s.

Kills, power cuts and a full disk weren't tried again.

Below, the calendar gives camera `a` to elm (maya) from 10:00 to 11:00, and to oak (raj) from 11:00 to 12:00. "The card" is card/IMG_1.CR3 to IMG_3.CR3 with IMG_1.txt to IMG_3.txt: counters 1 to 3, exposures -2, 0 and +2, from 10:15:00 to 10:15:02. A run with `--once --settle 0s` follows each step.

### Bugs

**1. Any correction lets refused images in under a record that was corrected, and they're delivered to the wrong house.**
1. Upload the card. It's delivered to elm.
2. Put the same images in corrections/1, with times an hour later. The set moves to oak.
3. Write three other images over card/IMG_1.CR3 to IMG_3.CR3, and leave the records. Each is rightly refused, with "this record came earlier, and has since been corrected".
4. Put an unrelated image and record in corrections/2: counter 50, 11:40:00, exposure 0.

- Right answer: the three stay refused and listed. NOTES.md says that an old record only comes back as a correction when another image is copied over its file, and nothing about those files has changed.
- What it did: it delivered the three to maya/elm as set-000003, under the times that had been corrected away, and emptied problems.txt. It does the same while watching. It also delivers them to elm if step 3 comes before step 2, with no step 4.

**2. After a repair, a second format is refused if it was first seen empty.**
1. Upload the card.
2. Copy it to corrections/1, and run with `--bracket "a=-2 0 +2"`. The later runs have no option.
3. Add empty files card/IMG_1.JPG to IMG_3.JPG, as an interrupted upload leaves them. Each is listed as empty.
4. Write the JPEGs' contents.

- Right answer: a set of JPEGs is delivered, as it is without step 3. NOTES.md says that a shot's second format is another frame, and these weren't copied over any image.
- What it did: it refused all three, with "this record came earlier, and has since been corrected", and delivered no JPEGs.

**3. README.md's repair does nothing for a card whose records have the wrong bracket line.**
1. Upload the card with `bracket: 0 -2 +2` in each record. Its frames are listed as three incomplete sets.
2. Follow "To repair a card that was taken without its bracket lines, or with the wrong ones": copy it to corrections/card-1, and run with `--bracket "a=-2 0 +2"`.

- Right answer: the steps that README.md gives for wrong lines lead to one complete set. The ticket has a record's own line win, so the instructions are what's wrong.
- What it did: nothing changed, and problems.txt stayed empty. The other recipe there, which appends a line, gets "the record gives its bracket twice".

### For the owner to decide

Each of these was seen. NOTES.md or README.md allows it or leaves it open, but it could hurt, and problems.txt gives no warning when it happens.

1. **A repair undoes what was mended since the card first came.** If the card's IMG_2.CR3 was cut short, and a second upload completed it, repairing from the first folder delivers the cut image again. The whole one is then refused outside corrections/. Likewise, a card whose times were corrected to oak goes back to elm. README.md's repair doesn't warn of either.
2. **Renaming a folder in corrections/ makes its corrections again, with today's option.** A set of five that came there under `--bracket` was withdrawn, and listed as three incomplete sets, when the folder was renamed and the option dropped. The opposite case is the open question in NOTES.md: copying over an earlier correction changes nothing.
3. **A correction that didn't fit the option is made whenever the option changes, however much later.** That sits badly with "changing the option doesn't by itself change the bracket of any image".
   - Dropping the option took one frame's bracket away, and withdrew its set with no replacement.
   - A waiting copy that was cut short replaced the whole image, which had come meanwhile.
   - Of two that were waiting, in try-9 and then try-10, the older won.
4. **A displaced image can come back with another record.** After corrections replaced the card's three images, uploading the old ones with times an hour later delivered them to oak. That suits images that had been paired with the wrong records, but NOTES.md says that they only come back as corrections.
5. **A damaged copy in .exposures/originals is delivered as it is,** beside a set.txt with the good image's SHA-256. Uploading the good image again doesn't mend it.
6. **Clearing one day of a two-day booking hands that day's sets to a neighbor.** A set shot at 10:45 was withdrawn from elm and delivered to oak.
7. **Another house's JPEGs, copied beside the card's records,** are delivered to elm as a second set.
8. **Without a bracket, two views can be mixed.** Frames at seconds 0, 8, 9 and 12, 20, 21 gave one set, of 8, 9 and 12.
9. **A card that's linked into the inbox is passed over,** and no list mentions it.

## 2027-01-08, again, of 9c326ec

The code is the same, so the bugs above are still open. This review tried, on the built program:
- A pass that withdraws and replaces three sets, with a kill and then an I/O error at each of its 1,916 file system calls, and a full disk from each of 151 on, all injected by strace. The next run always left the right sets.
- 4,500 random histories of uploads, corrections and repeats, whose images were first cut short or filled with zeros. Each ended with the same sets as without the interruptions, and restoring its inbox made no work.
- Blocked editors' folders, permissions, an output folder that's moved or rolled back, files that vanish or are opened during a pass, and names that aren't UTF-8.
- Spreadsheets' forms of the calendar, one that's relinked or keeps being saved, clock changes, and the years 1 and 9999.
- Completing 30 images of 50 MB took 11 s. With 20,000 bookings and 10,000 sets, clearing nearly all the bookings took 1 s, and renaming them all took 27 s.

Power cuts, a disk that's really full, and other users' accounts weren't tried. The calendar, "the card" and the run after each step are as above.

### Bugs

**4. If the disk has no room for the state, problems.txt says nothing, and clearing the inbox loses the uploads.**
1. Upload the card.
2. Upload a second one, with counters 11 to 13 from 10:30:00, and let only the write of .exposures/state fail: `strace -e inject=pwrite64:error=ENOSPC:when=4`. That write needs far more room than problems.txt, since the state is 11 MB with 30,000 images.

- Right answer: problems.txt names the three images, or at least the failure. README.md says that it has the "work that has failed", and "names each settled upload that couldn't be taken". It's what a user goes by to clear the inbox.
- What it did: it took none of them, and left all three lists empty. Only standard error and the exit code of 1 showed it. While watching, under `trap "" XFSZ; ulimit -f 1`, there was just one line on standard error. The second card was then cleared from the inbox, and a run with no limit neither delivered nor listed it.

**5. An interrupted copy of an old correction undoes a later one.** Every record here ends with `bracket: -2 0 +2`.
1. Upload the card.
2. Put it in corrections/1 with times from 10:45:00.
3. Put it in corrections/2 with times from 11:15:00. It's now set-000003, at oak.
4. Write corrections/1/IMG_2.txt again, cut short before its last line, as when a restore of the inbox is interrupted.
5. Write that file whole.

- Right answer: oak ends up with the set, as it does without step 4. NOTES.md says that a correction is made once, however often its files are written again.
- What it did: it withdrew set-000003 with no replacement, and made the old correction again at step 5. So #2 is listed as incomplete at elm, and #1 and #3 at oak. Writing corrections/2 again is refused, as "made earlier". The same happens with whole records and no bracket lines, if corrections/1/IMG_2.CR3 is all zeros at first, both in step 2 and in step 4.

**6. After a correction in two steps, the replacement doesn't name the old set, or wait for its withdrawal.**
1. Upload the card.
2. Move editors/maya/elm elsewhere, and leave a link to it, so that withdrawals from it fail.
3. Put three other images in corrections/1, with the card's records.
4. Put those images in corrections/2, with times an hour later. These are the two steps that NOTES.md asks for.

- Right answer: nothing is delivered until set-000001 has been withdrawn, as with either correction alone, and then the new set names it. That's SPEC.md's last rule, and README.md's "names any sets that it replaces".
- What it did: it delivered set-000002 to raj, while maya still had set-000001 and no notice. Its set.txt has no `replaces:` line. That line is also missing with no link at all, if one run takes both corrections.

### For the owner to decide

Each of these was seen, and problems.txt gives no warning unless that's said.

10. **A late second format goes to the wrong house.** After the card's times had been corrected to oak, its JPEGs arrived beside the old records, and were delivered to elm.
11. **A calendar that's saved more often than `--settle` is never read,** even if its text stays the same. With an export every 3 s, a new watcher delivered and logged nothing in 75 s. One that was running missed the booking of oak, and sent its set to elm.
12. **One bad line sets the whole calendar aside, while deliveries go on.** Oak was added along with next month's booking, which had no editor yet, and oak's set went to elm. problems.txt names the line. A row of empty cells, as clearing one in a spreadsheet can leave, is a bad line too.
13. **Clearing one of two overlapping bookings gives their sets to the other.** That happened to a set that was waiting as "elm or oak", and to one that had been delivered to elm before oak was added.
14. **What arrives while the watcher is off isn't taken in the order that it came.**
    - corrections/card-9 won over the later corrections/card-10.
    - A card of damaged images, with both steps of its correction, gave oak the good set and elm the damaged one. With a run after each step, only oak's is left.
    - A card's image with junk at its end won over its correction. If that image is taken first, the correction is listed as "only a part", so it can't be mended that way either.
15. **Whole images that settle under temporary names are never delivered.** IMG_1.CR3.a1B2 and the like, beside IMG_1.CR3.txt, became three incomplete sets in three formats. They stayed so after they were renamed, and after the card was uploaded again.
16. **A calendar that's damaged and still reads is believed.** Cut short in its last word, it sent a set to editors/ra. A no-break space after oak's camera sent oak's set to elm.
17. **Moving or restoring the output folder isn't noticed.** When it was replaced by a copy, the watcher went on delivering into the old one, and a second watcher could start. An older .exposures/state delivered a set twice. Without .exposures/bookings, a set from the cleared elm went to oak.
18. **A set doesn't inherit its editor's folder's group.** Under a setgid editors/maya, it kept the watcher's group, and its permissions wouldn't let maya's group change it.
