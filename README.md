# Bolted Joint Release Sheet

A steel detailer's form that checks whether a truss joint can be put together: its holes line up, its bolts are the right length, and a wrench can reach them. It makes a release sheet and a bag list for the erection crew, and a register and a bolt order for the whole job. It checks fit alone, and says nothing about strength.

It's a web page with no server, written in Stet. Stet's pages are experimental, and this one has only been tried in Chromium.

    stet run --watch    # serves it at http://127.0.0.1:8080
    stet test
    stet prove

## Using it

The first visit opens a truss node with three mistakes in it. Each issue says what's wrong, and offers a remedy.

1. **Joint.** Enter the plates, near side first, with their hole patterns and any obstructions. You don't enter bolts: there's one wherever a plate has a hole. *Drill to match* copies a member's holes onto the gusset. Click a bolt to see a section through it, how its length adds up, and to give it its own washers or turn it round. Tick *One length for each size* to send the joint out with just its longest bolt of each size. *Stack* shows the plates pulled apart.
2. **Shop tables.** Put in your shop's limits, tools and stock. The figures that it starts with are typical ones for M12 to M30, and aren't any one standard's. A file of tables, or *Reset to typical*, asks first, and says how many released joints would lose their stamps. Tables that are the same as yours need no question.
3. **Release sheet.** Once nothing holds the joint, sign it, and print both sheets or save the bag list as CSV.
4. **Job.** Name the job, and give each joint its count in the register, where a row opens its joint. The bolt order adds up the released joints, and names those that it leaves out. Print the two together, or save the order as CSV.

Everything is saved in the browser as you go, and Undo takes back an edit, as Ctrl+Z does outside a text field. Going to another joint leaves just the changes to the tables, the counts and the job's name in Undo. A reload, another job or a change in another tab empties it. A joint, the tables or the whole job can be saved as a file, and opened at another desk.

## The rules that it keeps

These are **proved**, for every joint and every set of tables, with or without *One length for each size*. What the proofs leave out is listed after them.

- **A bolt's length accounts for just what it passes through.** Its grip is the sum of the plates that lie over it, and no others. A joint is held unless each bolt is a stock length that shows enough thread past its nut with all of its washers on, without the nut running out of thread. Unticked, a bolt has the fewest packing washers that will do, within the shop's limit, and the shortest length that fits with those.
- **A bolt has the washers and direction that you gave it, or else the joint's.** Only part of this is proved: a bolt uses what's stored at its holes, and the joint is held if those disagree or are marked as in doubt. Setting the washers or the direction back to the joint's makes that one follow the joint again, and leaves the other alone. The step that follows an edit, or opens a saved joint, leaves none stored for a hole that isn't there. Keeping them at the right holes as you edit isn't proved.
- **Ticking *One length for each size* never makes a bolt shorter.** Each bolt that has a length takes the longest that any of its size has unticked, so the bag has one length of each size. It gets the least packing that makes it fit, if any within the shop's limit does, and nothing else about it changes. The length that it has "gone up from" is its unticked length. Without the tick, no bolt has gone up or is too long.
- **A missing or misaligned hole blocks release.** A plate's holes are just the drilled spots of its patterns. A joint is held unless every hole has a bolt, and every plate over a bolt has a hole of that bolt's size, within the shop's tolerance of its axis. However lax the tables are, the shank has to fit through each hole, and the hole has to be inside its plate.
- **The shop's tables are met.** A joint is held unless each bolt has its end and edge distances and its spacing, and clamps two or more plates with no gap. The wrench, the spanner, the shank and the bolt's way in have to be clear of every leg, every obstruction and every plate but the bolt's own. However lax the tables are, each bolt's washers have to be clear of those too, and of the other bolts' washers. No two parts may run through each other, unless both are obstructions.
- **A released joint is one piece.** It's held unless bolts join every plate to the base plate, directly or through other plates.
- **A held joint shows an issue, and a clear one shows none.** Each issue names just the bolts that were found to have its fault, once each.
- **The bag list matches the bolts.** Each item has one line, with just the number that go into the holes. Unless the joint is held, the bag has exactly as many bolts as the joint does.
- **Spares are listed apart.** Spare bolts are the shop's share of each line, rounded up, and each has a spare nut. Where a size needs washers, its spares are the share, or one for each spare bolt of that size if that's more.
- **A mark names one joint.** No joint is released, or can be signed, while another in the page has its mark. Once the others are renamed or deleted, it's as it was, stamp and all. A mark that the page makes up isn't in use. A file that's just the same as a joint here, releases too, adds nothing.
- **A release is for what was checked.** Signing records the name, the joint and the tables, and changes no other joint's releases. The joint then has its stamp just while all of these hold:
  - It has a mark and no issues under today's tables, and its last signature has a name.
  - It's the same as when it was last signed.
  - Today's tables give it the very bolts, washers and bag list that were signed.
  - The tolerance, the share of spares and the hole clearances of its sizes are as they were then.
- **The warning before replacing the tables counts the right joints.** Those are the ones that are released now, and wouldn't be then.
- **The register says what each joint's own sheet does.** It has one entry for each joint, with its count, bolts and status, and its revision and signature if it's released. No joint's sheet depends on a count or on the job's name.
- **The order is the released joints' needs times their counts.** Each item has one line, and each mark's share of it is that joint's need times its count. The spares follow the rule above, on the totals. Every other joint with a count above 0 is listed as left out, which makes it a part order. There's an order whenever a released joint has a count above 0, and not otherwise.
- **The papers' rows give those counts.** Each bolt is in just one row of the schedule, with the bolts that are fitted like it, and each row counts just its own bolts. The bag list, the order and both CSVs have a row for each line, with that line's count. The order's CSV also has one for each joint that's left out. The bag list's CSV is only made for a released joint.
- **Opening a job and *New job* wait for a yes.** The job is then just the name, tables, joints, releases and counts that it was given.

Most of the claims are on `sheet_for` in site/src/rules/release.stet. Beside it, promises.stet states what a joint has to meet, and entered.stet ties what's checked to the joint as it was entered. The others are in release.stet, joint.stet, tracking.stet, issues.stet, drawer.stet, register.stet and order.stet there, and in site/src/sheet, site/src/job and site/src/app.stet.

The proofs say nothing of a call that panics, and they stop short of these, which are **only tested**:

- **Keeping a bolt's own washers and direction with that bolt as you edit.** It's tried on generated runs of moves, turns and drilling, of changes to rows, lines and ticks, and of patterns and plates that are added and removed. Those runs also check that a removed bolt's washers never come back. That each edit and each kind of file goes through the step that's proved is only tested too.
- **Which marks count as the same.** Capitals, and spaces at the ends, are ignored. Marks that differ in the spaces inside them count as different, even where they look alike on the papers.
- **The plane geometry:** where a pattern's holes fall, whether a plate lies over a point or overlaps another, and the distances. It's compared with a plain model, which is a second, simpler working of the same rules, on generated outlines and patterns.
- **That a sound joint isn't held, and that the issues name every fault and blame the right part.** This includes which hole sets a bolt's axis, and two holes drilled in one place. The checks are compared with a plain model, on made-up joints with members at any angle on both sides, every bolt size, legs, obstructions, slips and varied tables, ticked and unticked. About one in a hundred is left out, since a measure in it is too near a rounding point to call.
- **That a stamp outlasts a change to the tables** which leaves each bolt's length and washers alone, and meets the rest of the rule above. It's compared with the plain model, under varied tables.
- **Writing the figures out.** That's each length, grip, grade and run of holes on a paper, as in "M20 × 65", "B1–B3" and "36 for N4". It's also the list of bolt places, the statuses, the order's heading, the revisions that an issue gives, the register's order and the CSVs' text. Tests read them back.
- **All that the page shows and does:** the drawings, the form and its entering what's typed, dragging, *Drill to match* and the other edits, putting the rows on the papers, saving, Undo, and writing and reading files. That includes the Job screen's making the order by the steps that are proved, and that unticking gives back the same papers.

Two things are **checked as it runs**. Each edit and each file has to leave a joint with a base plate, distinct parts and no more than the largest size. A remedy is only offered once a full review shows that it clears its issue, and gives neither the joint nor any bolt a fault that it didn't have.

The papers' width is tested on the screen. The size and the room of the bolts' numbers are tested on generated joints, and on three with the print styles on. The job's papers are also tested with the print styles on, with 100 joints. Splitting any paper into pages was looked at by hand, and has no test. The bolts' own dimensions and the starting tables haven't been checked against a standard.

## Other rules, and limits

- The page holds one job. The issue for a shared mark gives each joint's latest revision, to help you tell which to keep. The page can't know of joints that were deleted or are at other desks, so it can't stop their marks from being used again.
- What a field shows is entered when you press Enter, leave it or start to drag a part on the plan, and an entry that can't be used is put back. The arrow keys step a measure, and enter it at once. A drag only moves its part, and is a step of its own in Undo.
- Sizes are metric. They're entered, measured and compared to 0.1 mm.
- A plate is a rectangle on a line through the work point, with legs if it's an angle or a channel. Holes are round, so there are no slots. A joint can have 30 parts and 800 holes, counting those that are unticked.
- Plates are stacked out from one base plate. Each lies against the outermost one that it overlaps, so members side by side all lie on the gusset. Any gap in a bolt's stack holds the joint until it's packed.
- No plate can butt against the base plate, since none lies level with it. So a splice's base is a cover. With a chord as its base, it's held for gaps that aren't there.
- A plate that has bolts but isn't joined to the base plate is named as loose, even if its bolts go through nothing else. One with no bolt at all has an issue of its own instead.
- A bolt's axis is the centre of its hole in the base plate, or else in the plate nearest the near side that has one. The tolerance is measured from that axis, so with 1 mm, holes on either side of a gusset can be 2 mm from each other. A hole that's a bolt's diameter out or more counts as another bolt's.
- A tool needs a clear cylinder on the bolt's axis. The swing of a handle isn't checked, so make the tables' diameters allow for it. A socket is never taken as narrower than the bolt's washer.
- A bolt's head and nut washers go together, so one that's been given either keeps both when the joint's are changed. A bolt that was saved before its direction was kept apart has both as its own.
- **A bolt's own washers and direction never go to another place while any bolt still stands in the old one, unless you choose that.** A bolt is known by its place, to within half its diameter, and not by its number, which an edit can change. So it keeps them while a member is moved or its pattern is turned, when lines are added to each side of it, through *Drill to match*, and when it's drilled through one more plate.
  - Once no bolt stands in the old place, they go with its holes, if those are together again and none has become another bolt's.
  - Where the page can't tell what you meant, it holds the joint until you keep them on the bolt that shows them, or enter others. That's the bolt in the old place, if there is one. It asks when a pattern is moved by a whole pitch or gauge, which is just how taking off its first row looks, and when two bolts with different sets become one.
  - Once a bolt's last hole is removed, in whatever way, they're gone, and only Undo brings them back. A bolt that's drilled later follows the joint's. A hole that has only been moved, even off its plate, hasn't been removed.
  - **The limit:** the page sees one edit at a time. An edit that leaves no bolt in the place, and the bolt's holes together somewhere new, is a move, whatever you do next. So going from one line to two on each plate takes the washers along with the first line, and they don't come back when you add a third. If only one plate has holes, or the plates get there by different steps, the new place can be one where another bolt stood.
- The release sheet's plan is framed on the holes, so long parts run off it. On A4, with margins of up to about 18 mm, each bolt's number is 7 pt or more. It's written on the bolt's head, which is drawn larger than life if need be. If two heads would then overlap, the plan is framed more tightly, and grows to as much as about 200 mm tall.
- **If two heads would overlap even so, the sheet says that the plan has no room, and lists each bolt's place** in millimetres from the work point, to the right and up as the plan is drawn. That takes holes that are close together in a joint that's large. It never happens while the holes are 60 mm apart or more and span no more than 1.8 m each way, or 1.4 m with 100 bolts or more.
- Nuts are grade 8 for 8.8 bolts and grade 10 for 10.9, on the bag list, in the spares and in the CSV. Washers have no grade.
- Spare bolts are the shop's share of each line, rounded up, and each gets one spare nut. Where a size needs washers, its spares are the share rounded up, or one for each spare bolt of that size, in either grade, if that's more. An order's spares are worked out once, on its totals, and replace those on the joints' bag lists.
- A joint that's as it was signed stays released while it passes today's tables, each bolt has the length and the number of washers that were signed, and the tolerance, the share of spares and the hole clearance of each size that it uses are as they were.
- Joints and files from the first version of the page open as they were, and keep their stamps unless they share a mark or are in pieces. That version can't read a joint that this one has saved, if a bolt has its own washers or direction. What a later one saved opens with the same bolts and stamps, less any washers that it kept for a hole that's gone.
- A signature is only a typed name. A joint from a file is always checked afresh, but nothing shows who really signed it.

## One length for each size

- The tick box is with the joint's mark, grade and washers. While it's ticked, the joint's bolts of each size all take the longest length that any of them would have unticked. It's part of the joint, so changing it takes the stamp off. New joints, the examples and all that was saved before start unticked.
- A bolt that goes up to the one length is packed within the shop's limit, or else holds the joint. It never keeps its own length, which would put two lengths in a bag whose sheet says one.
- It takes the fewest packing washers that keep its nut on the thread, and those are in the schedule, the bag list and the order. Ticked, N4's three M20 × 50s become M20 × 65s with two more washers each.
- If no packing within the shop's limit makes it fit, the bolt still shows the one length, with just the washers that it had, and the issue is *Bolt too long*.
- The wrench's room and the bolt's way in are checked for the longer bolt, so those can hold a ticked joint too.
- A bolt that nothing in stock fits still has no length, holds the joint, and doesn't count toward the longest.
- The length that a bolt has gone up from is only on its panel. It isn't signed, so a change to the tables that alters nothing else keeps the stamp.
- A page from before there was a tick drops it without a word. It shows a ticked joint at its unticked lengths, and still stamped, so every desk needs this version.

## The job

- A count is a whole number from 0 to 999. It isn't signed, and isn't in a joint's own file or on its papers. A joint that's new, copied or opened from its own file counts 1. A file that's just the same as a joint here adds nothing, so that joint keeps its count.
- A joint is *Held* if it has an issue, whatever was signed. One that's clear and has no stamp is *Unsigned* if nobody has put a name to it, and otherwise *Changed since* its last revision. Its own papers are stamped "Unsigned" in both cases.
- The register goes by mark, ignoring capitals and accents, with N2 before N10.
- The order covers the released joints whose counts are above 0. Any other joint with a count above 0 is left out, which makes it a part order. A joint with a count of 0 is only in the register. With no joint covered there's no order, and nothing to print or save.
- Opening a job's file replaces the job and the tables. *New job* leaves one blank joint and no name, and keeps the tables. Both ask first, and ask again if another tab changes the number of joints meanwhile. Neither can be undone. A job's file is refused whole if any part of it can't be read, and its joints are checked afresh.
- The order's CSV has no row for the heading, so that's in the file's name, as in "part order Depot roof.csv". A joint with no mark is named "No mark".
- Every joint is checked when the Job screen opens, but not again for a count. With 100 joints like the example, that takes about 0.2 s, and a count or an edit to a joint about 0.05 s. With 100 joints of 400 bolts each, opening takes about 7 s.
- A page from before there were jobs can't open a job's file, and drops the name and the counts if it saves in the same browser.

## The code

site/src/rules/ has the rules, with no vars or views. tracking.stet runs after each edit, and keeps each bolt's own washers and direction with it. Among the tests there, plane.tests and model.tests are the plain models, and workshop.tests makes up the joints. desk.stet has the page's state, and drawings/, form/, panels/, tables/, sheet/ and job/ have its views.

It uses Stet's look, icons, data_table, sortable and its dragging, zoomable, undo, uploads, tabs, menus, dialog, toasts, tooltips and shortcuts. Two parts that might have fitted were left:

- extra/panes keeps its panes side by side and scrolls when they don't fit, where the workbench has to become one column on a phone.
- extra/data_table's grid checks an edit by its row's type. In the shop's tables each row has a different range, so their cells are the form's own fields in a plain data table. The register's counts are too, since the grid only draws the rows that are in view, and a paper needs them all.
