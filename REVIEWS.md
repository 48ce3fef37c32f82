# Reviews

## 2027-01-08, of e016396

Tried on the built program, with `--once` and while watching:
- Odd options, times, file names and calendars, a wrap inside one second, links, a damaged state, a blocked withdrawal, and an inbox that's replaced.
- Corrections and repairs, mixed with files that were cut short or copied over, second formats and a changing `--bracket`.
- 150 random histories of eight runs, against a separate model of each image's bracket. All agreed.
- 99,000 images. Taking them took 68 s, an idle run 1 s, repairing 10,000 took 20 s, and 40,000 more took 74 s.

Kills, power cuts and a full disk weren't tried again.

Below, the calendar gives camera `a` to elm (maya) from 10:00 to 11:00, and to oak (raj) from 11:00 to 12:00. "The card" is card/IMG_1.CR3 to IMG_3.CR3 with IMG_1.txt to IMG_3.txt: counters 1 to 3, exposures -2, 0 and +2, from 10:15:00 to 10:15:02. A run with `--once --settle 0s` follows each step.

### Bugs

**1. Any correction lets refused images in under a record that was corrected, and they're delivered to the wrong house.**
1. Upload the card. It's delivered to elm.
2. Put the same images in corrections/1, with times an hour later. The set moves to oak.
3. Write three other images over card/IMG_1.CR3 to IMG_3.CR3, and leave the records. Each is rightly refused, with "this record came earlier, and has since been corrected".
4. Put an unrelated image and record in corrections/2: counter 50, 11:40:00, exposure 0.

- Right answer: the three stay refused and listed. NOTES.md says that an old record only comes back as a correction when another image is copied over its file, and nothing about those files has changed.
- What it did: it delivered the three to maya/elm as set-000003, under the times that had been corrected away, and emptied problems.txt. It does the same while watching. It also delivers them to elm if step 3 comes before step 2, with no step 4.

**2. After a repair, a second format is refused if it was first seen empty.**
1. Upload the card.
2. Copy it to corrections/1, and run with `--bracket "a=-2 0 +2"`. The later runs have no option.
3. Add empty files card/IMG_1.JPG to IMG_3.JPG, as an interrupted upload leaves them. Each is listed as empty.
4. Write the JPEGs' contents.

- Right answer: a set of JPEGs is delivered, as it is without step 3. NOTES.md says that a shot's second format is another frame, and these weren't copied over any image.
- What it did: it refused all three, with "this record came earlier, and has since been corrected", and delivered no JPEGs.

**3. README.md's repair does nothing for a card whose records have the wrong bracket line.**
1. Upload the card with `bracket: 0 -2 +2` in each record. Its frames are listed as three incomplete sets.
2. Follow "To repair a card that was taken without its bracket lines, or with the wrong ones": copy it to corrections/card-1, and run with `--bracket "a=-2 0 +2"`.

- Right answer: the steps that README.md gives for wrong lines lead to one complete set. The ticket has a record's own line win, so the instructions are what's wrong.
- What it did: nothing changed, and problems.txt stayed empty. The other recipe there, which appends a line, gets "the record gives its bracket twice".

### For the owner to decide

Each of these was seen. NOTES.md or README.md allows it or leaves it open, but it could hurt, and problems.txt gives no warning when it happens.

1. **A repair undoes what was mended since the card first came.** If the card's IMG_2.CR3 was cut short, and a second upload completed it, repairing from the first folder delivers the cut image again. The whole one is then refused outside corrections/. Likewise, a card whose times were corrected to oak goes back to elm. README.md's repair doesn't warn of either.
2. **Renaming a folder in corrections/ makes its corrections again, with today's option.** A set of five that came there under `--bracket` was withdrawn, and listed as three incomplete sets, when the folder was renamed and the option dropped. The opposite case is the open question in NOTES.md: copying over an earlier correction changes nothing.
3. **A correction that didn't fit the option is made whenever the option changes, however much later.** That sits badly with "changing the option doesn't by itself change the bracket of any image".
   - Dropping the option took one frame's bracket away, and withdrew its set with no replacement.
   - A waiting copy that was cut short replaced the whole image, which had come meanwhile.
   - Of two that were waiting, in try-9 and then try-10, the older won.
4. **A displaced image can come back with another record.** After corrections replaced the card's three images, uploading the old ones with times an hour later delivered them to oak. That suits images that had been paired with the wrong records, but NOTES.md says that they only come back as corrections.
5. **A damaged copy in .exposures/originals is delivered as it is,** beside a set.txt with the good image's SHA-256. Uploading the good image again doesn't mend it.
6. **Clearing one day of a two-day booking hands that day's sets to a neighbor.** A set shot at 10:45 was withdrawn from elm and delivered to oak.
7. **Another house's JPEGs, copied beside the card's records,** are delivered to elm as a second set.
8. **Without a bracket, two views can be mixed.** Frames at seconds 0, 8, 9 and 12, 20, 21 gave one set, of 8, 9 and 12.
9. **A card that's linked into the inbox is passed over,** and no list mentions it.
