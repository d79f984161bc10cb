# Reviews

## 2027-01-09, at 77f1e1e

I read the code, and drove the released site in Chromium by mouse, keyboard and touch. I tried edits to patterns that have a bolt's own washers, odd marks and figures, an entry that's left by a click elsewhere, Undo, two tabs, full storage, files that are cut short or opened twice, both CSVs, printing to A4, a 396-bolt joint and a 100-joint job. For 150 random joints, ticked and unticked, the statuses, the order and its spares agreed with a model of my own. No proved rule failed, and no edit took over a second.

The tables below are the typical ones. "The lap" has a Gusset as its base, 12 thick, 300 long and 200 wide, with one pattern of M20 holes 100 and 170 from its end. On its near side is a Strap, 10 thick, 400 by 100, offset 60 along, with holes 40 and 110 from its end. Its bolts are at 100 and 170 from the work point.

### Bugs, worst first

**1. Adding lines to a pattern moves a bolt's own washers and direction to another bolt, with no warning.**

- **Input:** In the lap, make the Strap 200 wide and the Gusset 300. Give B1 two head washers, and put its nut on the far side. Set *Lines* to 3 on the Gusset and then on the Strap, which adds a line 70 to each side of the old holes.
- **Right answer:** The bolt at 100 on the centre line hasn't moved, so it's still an M20 × 55 with two head washers and its nut on the far side. The four new bolts follow the joint. Failing that, the joint is held. README.md says that a bolt is known by its place and its holes, and that no other bolt gains what it was given.
- **What it did:** That bolt, now B2, became an M20 × 50 with no head washers and its nut on the near side. The new bolt 70 to its left got the 55, the washers and the far side. Every check passed, and the joint was released with that schedule.
- **Also seen:** Adding a row in front of the others on both plates, by *Rows* and *From the end*, passes B1's washers to the new bolt. Taking the first row off the chords and the gusset of the cleared example, in the same way, turns the wrong pair of bolts round, though there the wrench check holds the joint.

**2. A removed bolt's washers come back on a new bolt, even in another place.**

- **Input:** In the lap, give B2 two head washers. Set *Rows* to 1 on both plates, which leaves one bolt. Release it and reload. Then set *Row pitch* to 140 and *Rows* to 2 on both plates.
- **Right answer:** Two M20 × 50 and 2 washers, since nothing was entered for the new bolt at 240. README.md says that once all of a bolt's holes are removed "the bolt is gone, and one that's drilled there later follows the joint's".
- **What it did:** The new bolt was an M20 × 55 with two head washers, and the bag had 4 washers. Every check passed, and the joint was released.
- **Also seen:** Untick B2's hole in both plates, reload, tick the Strap's again and press *Drill to match* on the Gusset. The washers are back. After *Remove pattern* they aren't.

**3. Two different sheets can both read "Joint T2 N4, Released, Rev 1".**

- **Input:** Mark one lap `T2 N4`, and release it. Mark another, in grade 10.9, `T2  N4`, with two spaces in the middle, and release that.
- **Right answer:** Either both are held, or their papers tell them apart. The mend ticket's first fault was two different sheets with one stamp, since the crew can't tell which to build.
- **What it did:** Both were released. The sheets and the register show the two spaces as one, so both are "T2 N4" at Rev 1, one in grade 8.8 and one in 10.9.

### For the owner to decide

I saw each of these. README.md allows them or is silent, but they could hurt.

- **An older page changes a ticked joint's bolts under its stamp.** The pair, released ticked with four M20 × 55, showed as two 50s and two 55s at Rev 1 in the page from before the tick (7333927). Saved as a file there and opened in today's page, it's unticked and still Rev 1, with lengths that nobody signed. Should an older page refuse a ticked joint?
- **A renamed joint frees its mark, revisions and all.** Release N4, copy it, make the copy grade 10.9, rename the first "N4 old", and mark the copy N4. It's released as a second, different "N4 Rev 1", though the joint that was signed as that is still in the job.
- **A missing hole elsewhere changes where washers end up.** In the pair, with one gusset pattern for each strap, give B1 two head washers. Turn Strap A's pattern end for end, and then the gusset's under it. The washers stay at 100. Do the same while one of Strap B's holes is unticked, and they end up at 170, with no issue once it's ticked again. Should that hold the joint?
- **A hole can be wider than its washer.** Type the hole's diameter, 22, as the M20 *Hole clearance*. The lap is ready to release with 42 mm holes under 37 mm washers and 30 mm heads.
- **The wrench's handle isn't checked.** The lap is ready to release with its nuts at the bottom of a slot 54 wide and 300 deep.
- **Undo can change a joint out of sight.** Change a thickness, go to *Shop tables* and press Undo. The thickness goes back with no message, where an unseen change to the tables or a count gets one.

## 2027-01-09, second review, at adb8a9b

I looked where the review above didn't, with the built site in Chromium. I tried typing mixed with the arrow keys, dragging, the remedies and Ctrl+Z, and dragging while zoomed. I tried the browser's Back button, a tab that was asleep while another saved, a damaged save, far time zones, odd figures and marks through a reload and the CSVs, printing to Letter in dark mode, jobs of up to 1,100 joints, and a 30-plate joint with 720 bolts.

In about 2,100 random clicks and entries nothing panicked, the part's fields always matched what was saved, and 54 reloads gave back the same papers. No proved rule failed. The slowest edit took under 3 s, on the 30-plate joint in *Stack*. The code hasn't changed since the review above, so its three bugs are still open.

The tables below are the typical ones. "N4" is the opening example after its three remedies.

### Bugs, worst first

**1. Dragging a part throws away the length, width or angle that was just typed for it.**

- **Input:** In N4, select the Tie beam flange, and type 250 over its *Length* of 110. Without pressing Enter or Tab, drag its handle on the plan 10 mm to the left.
- **Right answer:** The flange is 250 long and has moved, and the joint is held with *Wrench can't reach* at B7–B8. That's what happens if Enter is pressed before the drag. A click elsewhere enters a typed figure, and a drag only moves a part.
- **What it did:** The flange moved, and its length went back to 110, with no message. Every check passed, and the joint was released as Rev 1, though no wrench fits on two of its nuts under the flange that was entered. One Undo shows the flange 250 long, in its old place.
- **Also seen:** A plate's *Width* and *Angle* are lost in the same way. An obstruction's *Depth* isn't.

**2. A field can show one figure while the checks and the papers use another.**

- **Input:** In N4, click the Gusset's *Thickness*, which is 12. Type 7 over it, and press the up arrow, which makes it 8. Without leaving the field, type 12 over that, and press Enter and then Tab.
- **Right answer:** The Gusset is 12 thick, as last entered, and B1–B8 are M20 × 65.
- **What it did:** The field went on showing 12, but the Gusset stayed 8 thick, which the list of parts showed in small print. The joint was released with all 17 bolts 5 mm too short for a 12 mm gusset, and B1–B8 as M20 × 60.
- **Also seen:** The 12 stays in the field on going to another joint, whose base plate was 16 thick. In *Shop tables*, 39, the up arrow and 54 in the M20 *Socket diameter* leave it showing 54, with 40 saved for every joint's checks.

### For the owner to decide

I saw each of these. README.md allows them or is silent, but they could hurt.

- **The bolts' numbers on the release sheet get too small to read.** README.md warns of holes that are "metres apart". At A4's width, with M16 holes spread 0.6 m up the page, the numbers are about 5 pt, and at 1.2 m about 3 pt. The sheet is stamped all the same, and only those numbers tell the crew which hole takes which bolt.
- **Just looking at a joint in another tab empties Undo.** Remove a plate in one tab. In a second tab, pick another joint from the menu, and change nothing. The first tab's Undo is now off, so the plate can't be brought back.
- **A decimal comma in the stock adds lengths that the shop doesn't have.** "45, 52,5, 60" is taken as 5, 45, 52 and 60, with no message. The other fields refuse "12,5".
- **A job with a very long name isn't saved as a file.** The name has no limit. With 240 Latin letters, or 80 Japanese ones, *Save the job as a file* gave no file in Chromium on Linux, and the page said nothing.
