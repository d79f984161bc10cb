# Bolted Joint Release Sheet

This is a steel detailer's form that checks whether a truss joint can be put together: its holes line up, its bolts are the right length, and a wrench can reach them. It makes a release sheet and a bag list for the erection crew, and a register and a bolt order for the whole job. It checks fit alone, and says nothing about strength.

It's a web page with no server, written in Stet. Stet's pages are experimental, and this one has only been tried in Chromium.

## Release your first joint

Start the page from this folder, and open http://127.0.0.1:8080.

    stet run --watch

The first visit opens joint N4, a truss node that's *Held by 3 issues*. Each issue says what's wrong, and offers a remedy.

1. Under *Wrench can't reach*, press **Turn the bolts round**.
2. Under *Holes don't line up*, press **Move the plate 3 mm**.
3. Under *Hole missing*, press **Drill the hole**. The page now says *Every check passes*.
4. Press **Go to release**, type your name under *Checked by*, and press **Release as Rev 1**.

The release sheet and the bag list are now stamped *Released*, with Rev 1, your name and the date. The sheet gives each of the 17 holes its bolt, and the bag list has these lines, with the spares in a table of their own:

| Item | For the joint | Holes | Spares |
|-|-|-|-|
| Bolt M16 × 45, grade 8.8 | 3 | B15–B17 | 1 |
| Nut M16, grade 8 | 3 | | 1 |
| Washer M16 | 3 | | 1 |
| Bolt M20 × 50, grade 8.8 | 3 | B12–B14 | 1 |
| Bolt M20 × 55, grade 8.8 | 3 | B9–B11 | 1 |
| Bolt M20 × 65, grade 8.8 | 8 | B1–B8 | 1 |
| Nut M20, grade 8 | 14 | | 3 |
| Washer M20 | 14 | | 3 |

Press **Print both sheets**, or **Bag list as CSV**, which saves "bag list N4 rev 1.csv".

## Do a job of your own

1. On **Shop tables**, put in your shop's limits, tools and stock. The figures that it starts with are typical ones for M12 to M30. Neither they nor the bolts' dimensions have been checked against a standard.
2. On **Joint**, pick *New joint* from the menu at the top. Enter the plates, near side first, with their hole patterns and any obstructions. You don't enter bolts, since there's one wherever a plate has a hole. *Drill to match* copies a member's holes onto the gusset, and *Stack* shows the plates pulled apart. Click a bolt to see a section through it and how its length adds up, or to give it its own washers or turn it round.
3. On **Release sheet**, sign the joint once nothing holds it.
4. On **Job**, name the job, and give each joint its count in the register, where a row opens its joint. Print the register with the bolt order, or save the order as CSV.

## What's proved, and what's only tested

Each rule below that's marked **Proved** holds for every joint and every set of tables, with or without *One length for each size*. Between them, they cover the bolts' lengths, what holds a joint, the stamp, and the counts in the bag and the order. `stet prove` checks the proofs, which say nothing of a call that panics.

The other rules aren't proved, and nor are these parts of the work, which `stet test` only tests:

- **The plane geometry** finds where holes fall, what overlaps what, and the distances. It's compared with a plain model, which is a second, simpler working of the same rules, on generated outlines and patterns.
- **A sound joint isn't held, and the issues name every fault and blame the right part.** That includes which hole sets a bolt's axis, and two holes drilled in one place. It's compared with the plain model on made-up joints of every kind, under varied tables, ticked and unticked. About one in a hundred is left out, since a measure in it is too near a rounding point to call. The model also says which changes to the tables a stamp should outlast.
- **A bolt's own washers and direction stay with it as you edit.** That's tried on generated runs of moves, turns and drilling, of changes to rows, lines and ticked holes, and of patterns and plates that are added and removed. That each edit and each kind of file goes through the proved step is only tested too.
- **The figures are written out correctly,** as in "M20 × 65", "B1–B3" and "36 for N4". Tests read those back, along with the bolt places, the statuses, the revisions, the order's heading, the register's order and the CSVs' text.
- **The page shows and does what it should.** That's the drawings, the form, the edits, putting the rows on the papers, saving, Undo and the files. It includes the Job screen's making the order by the proved steps, and that unticking gives back the same papers.
- **The papers fit.** Their width is tested on the screen. The bolts' numbers are tested on generated joints, and on three with the print styles on, as are the papers of a job of 100 joints. Splitting a paper into pages was only looked at by hand.

Two things are **checked as it runs**. Each edit and each file has to leave a joint with a base plate, distinct parts and no more than the largest size. A remedy is only offered once a full review shows that it clears its issue, and gives neither the joint nor any bolt a fault that it didn't have.

## The rules

### Plates and holes

- Sizes are metric, and are entered, measured and compared to 0.1 mm. A joint can have 30 parts and 800 holes, counting those that are unticked.
- A plate is a rectangle on a line through the work point, with legs if it's an angle or a channel. Holes are round, so there are no slots.
- Plates are stacked out from one base plate. Each lies against the outermost one that it overlaps, so members side by side all lie on the gusset.
- A bolt's axis is the centre of its hole in the base plate, or else in the plate nearest the near side that has one. The tolerance is measured from that axis, so with 1 mm, holes on either side of a gusset can be 2 mm from each other. A hole that's a bolt's diameter out or more counts as another bolt's.

### What holds a joint

- **Proved: a missing or misaligned hole blocks release.** A plate's holes are just the drilled spots of its patterns. A joint is held unless every hole has a bolt, and every plate over a bolt has a hole of that bolt's size, within the shop's tolerance of its axis. However lax the tables are, the shank has to fit through each hole, and the hole has to be inside its plate.
- **Proved: the shop's tables are met.** A joint is held unless each bolt has its end and edge distances and its spacing, and clamps two or more plates with no gap. The wrench, the spanner, the shank and the bolt's way in have to be clear of every leg, every obstruction and every plate but the bolt's own. However lax the tables are, each bolt's washers have to be clear of those too, and of the other bolts' washers. No two parts may run through each other, unless both are obstructions.
- A tool needs a clear cylinder on the bolt's axis, and a socket is never taken as narrower than the bolt's washer.
- **Proved: a released joint is one piece.** It's held unless bolts join every plate to the base plate, directly or through other plates.
- A plate that has bolts but isn't joined to the base plate is named as loose, even if its bolts go through nothing else. One with no bolt at all has an issue of its own instead.
- **Proved: a held joint shows an issue, and a clear one shows none.** Each issue names just the bolts that were found to have its fault, once each.

### A bolt's length

- **Proved: a bolt's length accounts for just what it passes through.** Its grip is the sum of the plates that lie over it, and no others. A joint is held unless each bolt is a stock length that shows enough thread past its nut with all of its washers on, without the nut running out of thread. Unticked, a bolt has the fewest packing washers that will do, within the shop's limit, and the shortest length that fits with those.
- The tick box *One length for each size* is with the joint's mark, grade and washers. It's signed with the joint, and new joints and the examples start unticked.
- **Proved: ticked, each bolt that has a length takes the longest that any of its size has unticked.** So no bolt gets shorter, and the bag has one length of each size. A bolt gets the least packing that makes it fit, if any within the shop's limit does, and nothing else about it changes. The length that it has "gone up from" is its unticked length. Without the tick, no bolt has gone up or is too long.
- If no packing within the limit makes the one length fit, the bolt shows that length with just the washers that it had, and the issue is *Bolt too long*. A bolt that nothing in stock fits has no length, and doesn't count toward the longest.
- The wrench's room and the way in are checked for the longer bolt, and its packing is in the schedule, the bag list and the order. The length that it has gone up from is only on its panel, and isn't signed.

### A bolt's own washers and direction

- **Proved: a bolt has the washers and direction that are stored at its holes, or else the joint's.** The joint is held if those disagree or are marked as in doubt. Setting the washers or the direction back to the joint's makes that one follow the joint again, and leaves the other alone. The step that opens a saved joint, or follows any edit but the tick, leaves none stored for a hole that isn't there.
- A bolt's head and nut washers go together, so one that's been given either keeps both when the joint's are changed.
- They never go to another place while any bolt still stands in the old one, unless you choose that. A bolt is known by its place, to within half its diameter, and not by its number, which an edit can change. So it keeps them while a member is moved or its pattern is turned, when lines are added to each side of it, through *Drill to match*, and when it's drilled through one more plate.
- Once no bolt stands in the old place, they go with its holes, if those are together again and none has become another bolt's.
- Where the page can't tell what you meant, it holds the joint until you keep them on the bolt that shows them, or enter others. That's the bolt in the old place, if there is one. It asks when a pattern is moved by a whole pitch or gauge, which is just how taking off its first row looks, and when two bolts with different sets become one.
- Once a bolt's last hole is removed, in whatever way, they're gone, and only Undo brings them back. A bolt that's drilled later follows the joint's. A hole that has only been moved, even off its plate, hasn't been removed.
- The page sees one edit at a time. An edit that leaves no bolt in the place, and the bolt's holes together somewhere new, is a move, whatever you do next. So going from one line to two on each plate takes the washers along with the first line, and they don't come back when you add a third. If only one plate has holes, or the plates get there by different steps, the new place can be one where another bolt stood.

### Marks and stamps

- **Proved: a mark names one joint.** No joint is released, or can be signed, while another in the page has its mark. Once the others are renamed or deleted, it's as it was, stamp and all. A mark that the page makes up isn't in use.
- Capitals, and spaces at the ends of a mark, are ignored. The issue for a shared mark gives each joint's latest revision, to help you tell which to keep.
- **Proved: a release is for what was checked.** Signing records the name, the joint and the tables, and changes no other joint's releases. The joint then has its stamp just while all of these hold:
  - It has a mark and no issues under today's tables, and its last signature has a name.
  - It's the same as when it was last signed.
  - Today's tables give it the very bolts, washers and bag list that were signed.
  - The tolerance, the share of spares and the hole clearances of its sizes are as they were then.
- A file of tables, or *Reset to typical*, asks first, and says how many joints would lose their stamps. Tables that are the same as yours need no question.
- **Proved: that warning counts the right joints.** Those are the ones that are released now, and wouldn't be then.

### The bag list and the papers

- **Proved: the bag list matches the bolts.** Each item has one line, with just the number that go into the holes. Unless the joint is held, the bag has exactly as many bolts as the joint does.
- **Proved: spares are listed apart.** Spare bolts are the shop's share of each line, rounded up, and each has one spare nut. Where a size needs washers, its spares are the share rounded up, or one for each spare bolt of that size, in either grade, if that's more.
- Nuts are grade 8 for 8.8 bolts and grade 10 for 10.9, wherever they're listed. Washers have no grade.
- **Proved: the papers' rows give those counts.** Each bolt is in just one row of the schedule, with the bolts that are fitted like it, and each row counts just its own bolts. The bag list, the order and both CSVs have a row for each line, with that line's count. The order's CSV also has one for each joint that's left out. The bag list's CSV is only made for a released joint.
- The release sheet's plan is framed on the holes, so long parts run off it. On A4, with margins of up to about 18 mm, each bolt's number is 7 pt or more. It's written on the bolt's head, which is drawn larger than life if need be. If two heads would then overlap, the plan is framed more tightly, and grows to as much as about 200 mm tall.
- If they'd overlap even so, the sheet says that the plan has no room, and lists each bolt's place in millimetres from the work point, to the right and up as the plan is drawn. That never happens while the holes are 60 mm apart or more and span no more than 1.8 m each way, or 1.4 m with 100 bolts or more.

### The job

- The page holds one job. A joint's count is a whole number from 0 to 999, and isn't in the joint's own file or on its papers. A joint that's new, copied or opened from its own file counts 1.
- **Proved: the register says what each joint's own sheet does.** It has one entry for each joint, with its count, bolts and status, and its revision and signature if it's released. No joint's sheet or stamp depends on a count or on the job's name.
- A joint is *Held* if it has an issue, whatever was signed. One that's clear and has no stamp is *Unsigned* if nobody has put a name to it, and otherwise *Changed since* its last revision. Its own papers are stamped "Unsigned" in both cases.
- The register goes by mark, ignoring capitals and accents, with N2 before N10. A joint with no mark is named "No mark".
- **Proved: the order is the released joints' needs times their counts.** Each item has one line, and each mark's share of it is that joint's need times its count. The rule for spares is applied once, to the totals. Every other joint with a count above 0 is listed as left out, which makes it a part order. There's an order whenever a released joint has a count above 0, and not otherwise.
- The order's spares replace those on the joints' bag lists. A joint with a count of 0 is only in the register, and with no order there's nothing to print or save as CSV. The CSV has no row for the order's heading, so that's in its name, as in "part order Depot roof.csv".
- **Proved: opening a job and *New job* wait for a yes.** The job is then just the name, tables, joints, releases and counts that it was given.
- A job's file replaces the tables too, while *New job* keeps them, and leaves one blank joint and no name. Both ask again if another tab changes the number of joints meanwhile, and neither can be undone.

### Entering, Undo and files

- What a field shows is entered when you press Enter, leave it or start to drag a part on the plan, and an entry that can't be used is put back. The arrow keys step a measure, and enter it at once. A drag only moves its part, and is a step of its own in Undo.
- Everything is saved in the browser as you go, and Undo takes back an edit, as Ctrl+Z does outside a text field. Going to another joint leaves just the changes to the tables, the counts and the job's name in Undo. A reload, another job or a change in another tab empties it.
- A joint, the tables or the whole job can be saved as a file, and opened at another desk. A joint from a file is always checked afresh, and a job's file is refused whole if any part of it can't be read.
- **Proved: a file that's just the same as a joint here, releases too, adds nothing.** That joint keeps its count.

### Older saves and older pages

- What the first version of the page saved opens as it was, and keeps its stamps unless the joints share a mark or are in pieces. What a later one saved opens with the same bolts and stamps, less any washers that it kept for a hole that's gone.
- A bolt that was saved before its direction was kept apart from its washers has both as its own. A joint that was saved before there was a tick is unticked.
- The first version can't read a joint that this one has saved, if a bolt has its own washers or direction.
- A page from before there were jobs can't open a job's file, and drops the name and the counts if it saves in the same browser.
- A page from before there was a tick drops it without a word. It shows a ticked joint at its unticked lengths, and still stamped, so every desk needs this version.

## Limits

- The swing of a tool's handle isn't checked, so make the tables' diameters allow for it.
- A hole clearance can make the hole wider than its washer, and nothing holds the joint for that.
- No plate can butt against the base plate, since none lies level with it. So a splice's base is a cover. With a chord as its base, it's held for gaps that aren't there.
- A comma in the stock always separates two lengths, so "52,5" is read as 5 and 52.
- A signature is only a typed name, and nothing shows who really signed a file.
- Renaming a released joint frees its mark for another Rev 1. The page also can't know the marks of joints that were deleted or are at other desks.
- Marks that differ in the spaces inside them count as different, even where they look alike on the papers.
- Undo on another screen can change the joint unseen, with no message.
- Just picking a joint in another tab empties Undo.
- A job with a very long name gives no file and no message, whether you save the job or its order's CSV. In Chromium on Linux, that takes about 235 Latin letters, or 80 Japanese ones.
- Every joint is checked when the Job screen opens, but not again for a count. With 100 joints like N4, opening takes about 0.2 s, and a count or an edit to a joint about 0.05 s. With 100 joints of 400 bolts each, opening takes about 7 s.

## The code

Everything is under site/src.

- rules/ has the rules, with no vars or views. Most of the claims are on `sheet_for` in release.stet. Beside it, promises.stet states what a joint has to meet, and entered.stet ties what's checked to the joint as it was entered. Other claims are on the functions that they're about, and those about asking first are in app.stet.
- Every edit goes through `edited` in rules/tracking.stet, and the passes in tracker.stet then find the bolt that each set of washers belongs to.
- desk.stet has the page's state, and desk/ has the saving, Undo, the selection and the drag.
- drawings/, form/, panels/, tables/, sheet/ and job/ have the views, and paper/ has what the last two share.
- Among the tests in rules/, plane.tests and model.tests are the plain models, and workshop.tests makes up the joints. older_saves/ has joints as earlier versions wrote them.

It uses Stet's look, icons, data_table, sortable and its dragging, zoomable, undo, uploads, tabs, menus, dialog, toasts, tooltips and shortcuts. Two parts that might have fitted were left:

- extra/panes keeps its panes side by side and scrolls when they don't fit, where the workbench has to become one column on a phone.
- extra/data_table's grid checks an edit by its row's type. In the shop's tables each row has a different range, so their cells are the form's own fields in a plain data table. The register's counts are too, since the grid only draws the rows that are in view, and a paper needs them all.
