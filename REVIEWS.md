# Reviews

## 2027-01-09, at 77f1e1e

I read the code, and drove the released site in Chromium by mouse, keyboard and touch. I tried edits to patterns that have a bolt's own washers, odd marks and figures, an entry that's left by a click elsewhere, Undo, two tabs, full storage, files that are cut short or opened twice, both CSVs, printing to A4, a 396-bolt joint and a 100-joint job. For 150 random joints, ticked and unticked, the statuses, the order and its spares agreed with a model of my own. No proved rule failed, and no edit took over a second.

The tables below are the typical ones. "The lap" has a Gusset as its base, 12 thick, 300 long and 200 wide, with one pattern of M20 holes 100 and 170 from its end. On its near side is a Strap, 10 thick, 400 by 100, offset 60 along, with holes 40 and 110 from its end. Its bolts are at 100 and 170 from the work point.

### Bugs, worst first

**1. Adding lines to a pattern moves a bolt's own washers and direction to another bolt, with no warning.**

- **Input:** In the lap, make the Strap 200 wide and the Gusset 300. Give B1 two head washers, and put its nut on the far side. Set *Lines* to 3 on the Gusset and then on the Strap, which adds a line 70 to each side of the old holes.
- **Right answer:** The bolt at 100 on the centre line hasn't moved, so it's still an M20 × 55 with two head washers and its nut on the far side. The four new bolts follow the joint. Failing that, the joint is held. README.md says that a bolt is known by its place and its holes, and that no other bolt gains what it was given.
- **What it did:** That bolt, now B2, became an M20 × 50 with no head washers and its nut on the near side. The new bolt 70 to its left got the 55, the washers and the far side. Every check passed, and the joint was released with that schedule.
- **Also seen:** Adding a row in front of the others on both plates, by *Rows* and *From the end*, passes B1's washers to the new bolt. Taking the first row off the chords and the gusset of the cleared example, in the same way, turns the wrong pair of bolts round, though there the wrench check holds the joint.

**2. A removed bolt's washers come back on a new bolt, even in another place.**

- **Input:** In the lap, give B2 two head washers. Set *Rows* to 1 on both plates, which leaves one bolt. Release it and reload. Then set *Row pitch* to 140 and *Rows* to 2 on both plates.
- **Right answer:** Two M20 × 50 and 2 washers, since nothing was entered for the new bolt at 240. README.md says that once all of a bolt's holes are removed "the bolt is gone, and one that's drilled there later follows the joint's".
- **What it did:** The new bolt was an M20 × 55 with two head washers, and the bag had 4 washers. Every check passed, and the joint was released.
- **Also seen:** Untick B2's hole in both plates, reload, tick the Strap's again and press *Drill to match* on the Gusset. The washers are back. After *Remove pattern* they aren't.

**3. Two different sheets can both read "Joint T2 N4, Released, Rev 1".**

- **Input:** Mark one lap `T2 N4`, and release it. Mark another, in grade 10.9, `T2  N4`, with two spaces in the middle, and release that.
- **Right answer:** Either both are held, or their papers tell them apart. The mend ticket's first fault was two different sheets with one stamp, since the crew can't tell which to build.
- **What it did:** Both were released. The sheets and the register show the two spaces as one, so both are "T2 N4" at Rev 1, one in grade 8.8 and one in 10.9.

### For the owner to decide

I saw each of these. README.md allows them or is silent, but they could hurt.

- **An older page changes a ticked joint's bolts under its stamp.** The pair, released ticked with four M20 × 55, showed as two 50s and two 55s at Rev 1 in the page from before the tick (7333927). Saved as a file there and opened in today's page, it's unticked and still Rev 1, with lengths that nobody signed. Should an older page refuse a ticked joint?
- **A renamed joint frees its mark, revisions and all.** Release N4, copy it, make the copy grade 10.9, rename the first "N4 old", and mark the copy N4. It's released as a second, different "N4 Rev 1", though the joint that was signed as that is still in the job.
- **A missing hole elsewhere changes where washers end up.** In the pair, with one gusset pattern for each strap, give B1 two head washers. Turn Strap A's pattern end for end, and then the gusset's under it. The washers stay at 100. Do the same while one of Strap B's holes is unticked, and they end up at 170, with no issue once it's ticked again. Should that hold the joint?
- **A hole can be wider than its washer.** Type the hole's diameter, 22, as the M20 *Hole clearance*. The lap is ready to release with 42 mm holes under 37 mm washers and 30 mm heads.
- **The wrench's handle isn't checked.** The lap is ready to release with its nuts at the bottom of a slot 54 wide and 300 deep.
- **Undo can change a joint out of sight.** Change a thickness, go to *Shop tables* and press Undo. The thickness goes back with no message, where an unseen change to the tables or a count gets one.
