# Parts Salvage

A wardrobe's design changes halfway through a run. This page compares the old and new parts lists with the pieces already cut, and proposes which to use as they are, trim, drill, cut into several parts, give another role or scrap. It has no server, and keeps the job in the browser. It's written in Stet, whose pages are experimental, and has been tried only in Chromium.

    stet run --watch    # serves the page, which opens on a sample job
    stet prove --thorough && stet test --thorough --scripts
    stet release        # writes the site to site/dist

1. **Parts lists.** Load each design from a CSV file, paste it from a spreadsheet, or type it in. Enter how many old pieces exist, and how many new wardrobes to build.
2. **Plan.** Choose a stack to see its new parts drawn over the old piece. Move some or all of it to another part or to the scrap, lock it, or strike a part off it, and the rest is planned round your choice. There's Undo and Redo.
3. **Tickets.** Print a sheet for sorting the old pieces, with any steps for those that are used as they are, and a ticket for each stack that needs rework.
4. **Cut list.** Print or download what must still be cut.

The proposal aims to save the most new board, then to take the least work, and then to leave the smallest offcuts. Locking a stack or reordering a list leaves the plan alone.

## Old holes

The owner has accepted these rules.

An old hole is kept, drilled out or cut away. Nothing is plugged.

- It's **kept** if the new part has a hole with the same place, diameter, face or edge, and depth.
- It's **drilled out** if the new part has a hole with the very same center, measured on the new part, that's wider or deeper, and neither narrower nor shallower. That's in the same face or edge, except that a blind hole in a face may be drilled right through. There's no setting for this, and it holds in saved jobs too.
- One in an edge that's trimmed counts as a hole in the new edge, with the depth that the trim leaves, however little. If the trim leaves none, it's cut away, and has to be clear of the part like any other.

Drilling out is rework, and counts as the same work as drilling afresh, so where the two tie, either may be proposed. Its step comes before the fresh holes, and gives the place, the old size and the new size. Holes with the same two sizes, in the same face or edge, share a step. The drawing has a ring round such a hole.

A job in which no old hole could be drilled out or trimmed, for any new part, keeps its plan, its steps and its mark. Where one could, the search has more to choose from, so the plan and the mark can change even if nothing ends up drilled out. A locked stack then keeps its parts, but one that makes a single part is cut in the way that's now least work.

Holes can share a center, as in a counterbore. An old hole that the new part has exactly is always kept. One that could become either of two new holes becomes the narrower, and the other is drilled afresh. Two old holes that become one share a step, which gives both old sizes. One that lies wholly inside a hole that's kept needs no work. If there's work at such a center, the drawing puts the holes' marks one inside another, with the smallest hole's innermost, and draws the outer ones as much larger as they need to be seen. Each is marked as the key says, whatever order they're listed in.

## Several parts from one piece

"A piece may make several parts" and the saw kerf, from 0 to 10 mm, are settings. They start out on and 4, and a job that was saved before they existed opens with it off. Off, one piece makes one part, and the kerf changes no plan, step or mark.

- Each cut runs straight across the piece, or across a bit that an earlier cut left. A cut between two parts takes the kerf, and a trim may be thinner than the blade. A piece makes 12 parts at most.
- Each part keeps the rules for material, thickness, grain, flipping and old holes. It has an old finish only where it lies along that edge, uncut.
- Overrides aside, the proposal never saves less than with the setting off. It makes no part to spare, and throws away no piece or offcut that could make a part on the cut list, unless an override or the limit forbids that.
- A stack is the pieces of one old part that are cut alike, and has one ticket. One that makes a single part has the same steps as with the setting off. One that makes several is drawn as it's listed, with its parts numbered. A number moves aside for a hole to drill, if there's room. Its steps name each bit by its parts and its size, give what the fence is set to, and then turn, finish, drill and label each part.

### Where the proposal falls short

With the setting off, it's the best there is. With it on, it's a search that can miss:

- It tries a few ways to fill each piece, mostly from a corner and with the largest parts first, so it can miss a tight or intricate fit. No part fits in what's thrown away, but another arrangement might have had room for one more.
- It shares the pieces out as if they could be cut in fractions, and then rounds, which matters most in a small job. Of 300 small jobs of one width, 6 saved less than the best plan did, and together they lost under 0.1%. That wasn't measured for parts of mixed widths.
- With more than about a dozen old parts, it tries fewer ways. On long lists of one board, a search that tried more saved up to 1.5% more.
- It counts work roughly, and can leave a cut or an edge that could be saved. It doesn't count stacks, so odd pieces can get tickets of their own, and one changed count can rearrange any stack that isn't locked.

With 40 parts of one board in each list and 500 wardrobes, planning again after a change of count took 0.3 to 0.7 s in Chromium, and drawing it about half a second. Planning can take twice as long if there are new locks. With 250 parts in each list, it took about 4.5 s, against under 1 s with the setting off.

## Overrides

- **Lock** keeps just the parts that a stack makes, cut as they are. Other pieces of that old part are still planned freely, and may join the stack, which can then be locked again.
- **Unlock** releases just the lock. A move stays listed while its piece is locked, and is in force again afterwards. With the setting off, a move holds its pieces just as a lock does, so a moved stack shows as locked, and Unlock releases the move if there's no lock on top of it.
- **A piece that's moved** to a part makes that part, and the rest of it is planned like any offcut. One that's moved to the scrap makes nothing. A stack can't be moved to a part that it makes already.
- **The stack that's moved from** ends up smaller by just the pieces that were moved, unless it's the scrap. Pieces that were moved there earlier are the last to go, and only those that do go leave their earlier move.
- **The pieces that stay behind** make what they did, and no other piece of that old part takes the moved piece's place, not even one that was moved earlier. So a move also locks that old part's other stacks that make a part from either end of the move. Until that's released, its other pieces make no more of the parts of the stack that was left. The offcuts of the pieces that are being moved may, and so may those of later moves. So may an earlier move's, once a piece is moved from the scrap to that part.
- A move to a part can push out what the planner chose, but not a locked part or one that a piece was moved to. It can take that part from an earlier move's offcut, unless that would leave the earlier piece in the stack that's moved from.
- **Strike off** keeps every piece of that old part from making that part, until it's released. It outranks a lock or a move.
- An override that a later change makes impossible stays listed with the reason, and is followed only as far as the rules allow. Locked pieces then make as much of their parts as still fits and is needed, and nothing else, and are free if that's none. If their parts no longer fit together, they keep one that they were moved to. With the setting off, an override for several parts is passed over.
- Such a lock is cut down to just what its pieces are making, for good, when one of its stacks is locked again, or when a move of that old part has one of its parts at either end. So a move works at once, whatever has happened to the stack's lock. An earlier move to a part at either end likewise loses any pieces that the counts don't allow.
- When the setting is turned on, a lock that was made with it off keeps just its one part, and no other piece of that old part makes it. So does any pairing that was saved before the setting existed.

## The plan mark

Eight digits, such as 8124-0549, are on the Plan screen, the sorting sheet, every ticket and the cut list, and in the margin of each page that they're printed on. Papers with the same mark belong to the same plan, but for a chance of about one in a hundred million. The cut list's CSV file has no mark.

The mark changes when a stack, a step, a ticket's number, the cut list or any part in either list changes. Otherwise it stays, as after a reload, a new title, a lock or a setting that moves nothing, or a change that's undone. Reordering a list changes it only if that renumbers the tickets.

## The sample

The page says that it's showing the sample for as long as both lists are the sample's. Loading either list then starts a new job, as the load dialog warns, and one Undo brings the sample back. The sample's other list, counts and overrides go. So do its title and its number of wardrobes, except for either that you've changed. The settings stay, and a list that's refused changes nothing.

In any other job, a list replaces just that design, and counts and overrides stay with the codes that remain. That includes the sample once one of its parts has been edited, added or removed, so begin a real job by loading a list or with "New job".

## A parts list

    code,name,quantity,material,length,width,thickness,grain,edges,holes
    DR,Door,2,Oak,2016,497,18,lengthwise,L1 L2 W1 W2,100 22 35 B 13 | 944 460 5

All ten headings are needed, in any order, and a list with any mistake is refused whole. Sizes are finished sizes in millimeters, and the quantity is for one wardrobe. The grain is `lengthwise`, `crosswise`, or `any` for board with no grain. A blank grain is a mistake, and the part form likewise saves no part until its grain is chosen. In a job from the first release, a grain that was left blank was saved as `any`, and still is. Seen from face A, edge L1 is near, L2 far, W1 left and W2 right. A hole is its distance from W1, its distance from L1 and its diameter. One that doesn't go through adds the face or edge that it's drilled in, and its depth.

These holes are refused, in a list and in the part form:

- One in a face that's more than 2 mm deeper than the board is thick. From the thickness up to that, it's a through hole.
- One that goes through or is in a face, if its diameter is more than the panel's length or width. It may still break out at an edge, as some fittings do.
- One in an edge, if its diameter isn't less than the thickness, or it's deeper than the panel is from that edge to the opposite one.

**A slip within these limits goes unnoticed,** such as a depth of 18 typed for 13. A job that was saved with such a hole before there were limits still opens and is planned as it was, but that part can't be saved again until the hole is put right.

Other columns are ignored, but these count as mistakes, since they're signs of a damaged list:

- Text that reads as a hole, in any ignored column, with a heading or without. One hole is enough, if it's the whole cell or is set apart by `|`, `;`, a comma or a line break. A hole within a sentence passes for a note, and so does a mere fragment, such as the 5 of a depth of 12,5.
- Text that reads as a hole, under one of the ten headings to the right of the holes.
- Text with no heading over it, unless it's left of all the headings. It may be holes that a spreadsheet has split off.
- A cell of several lines with a row's worth of separators, unless it's all holes. That's what two stray quotation marks make of the rows between them.

## Limits

Besides those of the proposal and of a list, which are above, the owner has accepted these.

- When a piece is scrapped, a twin in the scrap may be given a different part.
- A list that's cut short within its last cell may load.
- No step reopens a kept hole in an edge that's then finished.
- A long ticket's later pages have the mark, but not the ticket's number.

## What's proved

A search suggests what each piece should make, and how to cut it. Every suggestion is checked each time that a plan is made, and left out if it fails. It's proved that whatever passes keeps the rules below, even under an override. It isn't proved that the plan is a good one, or that it follows the overrides. The files that are named have the claims, and most are in site/src/rules and site/src/lists.

**Each part, whether a piece makes one or several**

- A piece is never given to a larger part, to another thickness or material, or to the wrong grain direction. The part lies wholly on the piece, which is flipped only if that's allowed (plan.stet, layout.stet, fit.stet).
- No unwanted hole remains. Each old hole is clear of the part by the gap that's set, or else what the trim leaves of it lies wholly within a new hole on the same center (fit.stet). Once the drilling is done, the part has the holes in its list and no others (work.stet).
- Each old hole that has to be drilled out is in the part's work exactly once, and makes the piece rework. No other hole is drilled out (work.stet, outcome.stet). That the piece then gets a ticket, which lists the hole once, is only tested.
- Turning or flipping moves a piece as a solid, and never mirrors it. No hole is lost, a blind hole keeps its depth and ends up in the right face or edge, and a finish goes with its edge (pose.stet).
- The cuts for a single part leave exactly the new length and width, at the place that was checked. The holes to drill are just those that are missing or too small, and the edges to finish are just those that need it and are bare or newly cut. A piece is "use as is" only if it already has the part's size, holes and finishes (work.stet, outcome.stet).
- The check doesn't just refuse everything. It accepts a part that hasn't changed (fit.stet, layout.stet). A suggestion that passes gets all the pieces that it asks for, unless they run out, or one more would make a part to spare (plan.stet).

**Several parts from one piece**

- A piece makes 12 parts at most, and just one with the setting off (layout.stet).
- Its parts are at least a kerf apart, however each is turned or flipped (layout.stet).
- Its cuts can be made in the order given, each straight across the piece or a bit that an earlier cut left. The blade touches no part, and each part comes out whole, from the very place that was checked for holes (sawing.stet, layout.stet).

**The counts**

- Every existing piece is in exactly one stack, which either makes new parts or is scrapped. A stack's parts, cuts and work are those of a suggestion that passed the check (plan.stet, outcome.stet).
- For each new part, its stacks and its line in the cut list add up to exactly what's needed (cut_list.stet), which is its quantity times the wardrobes (job.stet). This needs each code to be unique. A list that's loaded never repeats one, and nor does adding, editing or removing a part (parts_csv.stet, job.stet).
- An override holds back only the pieces that it makes parts from or scraps, and leaves the rest free (planner.stet). A locked piece that was moved is held back once, for its lock, which is only tested. So is that a move takes just the pieces that were chosen.

**Loading and saving**

- A saved job is checked each time that it's read, and refused if a code repeats or a hole's center is off its panel (state.stet). Any part that the page accepts passes that check (draft.stet). That a whole job opens again, with its counts and overrides, is only tested.
- A list that's loaded over the sample leaves none of its counts, overrides or other list, and keeps the title and the wardrobes only if they were changed. In any other job, the title, the wardrobes and the other list stay, and so does the count of each code that remains. The settings always stay (job.stet).

**A part that's entered**

- A part that's accepted has the code, quantity, sizes, material, grain and edges that its fields give, and every hole that they list and no other. One with no grain is refused (draft.stet).
- Its holes keep the limits above, so one in an edge breaks through neither face nor the opposite edge (draft.stet).
- Saving a part loses no other part. A valid one is refused only if its code is taken, or the part that it replaces has changed meanwhile (job.stet).

### Where the proofs stop

- They begin with a part's fields. Filling those from a file or the form, and reading a number from its digits, are only tested.
- They end with the stacks, their cuts, their work and the cut list's lines. The sentences, tables and drawings that are made from those are only tested.
- They're about one plan at a time. The page reuses parts of the last plan when the job changes, and that it always shows the plan for the job as it now stands is only tested (state.stet).
- They rely on these definitions, so a slip in one could get past them:
  - what a hole and a turn are, where a round hole counts as the square about it (solid.stet)
  - which old holes have to be drilled out (`Hole.can_become`, `after_trim`)
  - what a saw cut leaves (`SawCut.kept`, `SawCut.rest`)
  - which materials match (`unicode.name_key`)
  - what a saved part needs, what counts as the sample, and what a code's count is (`Part.is_well_formed`, `Job.has_lists_of`, `Job.pieces_cut`)
- They leave out numbers that are too large to calculate with, which would stop the page and not give a wrong plan. A test runs the largest sizes and counts that the page accepts.

## What's only tested

- Reading and writing lists, and that a good list is accepted. Every word for a grain is tried, and so are generated lists whose holes often share a place, and holes and notes in a further column at any place (parts_csv.tests).
- That a hole within the limits is accepted. Each kind is tried at its limits, and a hundredth past them (draft.tests).
- That a pairing is found whenever one is possible. The search is compared with trying every millimeter of small panels, and every half where a hole in an edge may be trimmed (search.tests).
- That a hole which may be drilled out is accepted (fit.tests), and how it's worded and drawn (views/drilling_out.tests). That other jobs keep their marks is tried on the sample, and on 300 random jobs whose marks were recorded before (views/plan_mark.tests).
- That with the setting off, overrides are followed, and the proposal is the best one round them. Small jobs with random overrides are compared with trying every plan (planner.tests).
- That the check accepts good layouts of several parts, and the cuts that are found for them (layout.tests, packing.tests).
- That with the setting on, the proposal never saves less, and throws away nothing that could make a part on the cut list. Each offcut of random jobs is searched by itself (sharing.tests), and small pieces at every millimeter (packing.tests).
- That with it on, locks, moves and strikes are followed. Locks and moves are made at random, and strikes are tried by example (locking.tests, moves.tests).
- That a move takes just its own pieces, that no other piece takes their place, and that earlier moves outlast it and any lock. Runs of moves, locks and unlocks are drawn at random, with changes to the job in between, and are judged by the stacks (moves.tests).
- That all the work on holes with one center can be seen. Random holes are drawn, and a model of the painting says which marks show (views/shared_centers.tests).
- That a ticket's steps make its parts. A model joiner follows the sentences on random pieces, with one part and with several, in all eight poses (views/bench.tests).
- That counts and overrides stay with their parts as the lists are edited (job.tests), and that a move does what it says (moves.tests).
- That locking a stack or reordering a list changes no stack. Ties between single parts are settled by a hash, so an exact tie is very unlikely, but possible (planner.tests, sharing.tests, locking.tests).
- That the mark changes just when the plan does. Randomly changed jobs are compared with a plain model, and several parts to a piece are tried by example (views/plan_mark.tests), and every paper is read back (app.tests). That the margin's mark repeats on each page was only checked by eye, in a PDF from Chromium.
- That a job from the first release opens with its settings, its plan and its mark, as does a later one with a locked move (state.tests), and that flipping starts out off (views/job_menu.tests).
- The form, saving, Undo, the areas, and all else that the page draws, says and prints.

## Where the brief was silent

The owner has accepted these rules for now.

- The material has to match too, by name, ignoring capitals. Accents count.
- A new part with `any` grain may lie either way. An old piece with `any` grain may have been cut either way, so it can't be a part that needs a direction.
- An old hole is wanted only if it can be kept or drilled out, as "Old holes" says. A hole in an edge is taken to be midway through the thickness.
- A hole that's cut away has to be 3 mm clear of the new part, and no piece is flipped over, since board may have just one good face. Both are settings, which apply to the sample too. Once set, they stay when the job is replaced.
- A finished edge that the new part doesn't need is left on, even at a joint, and the steps say so. Stripping it would leave the piece undersized.
- Edging is thin enough to ignore, so a cut leaves the finished size.
- A whole job can't be saved to a file, so counts and overrides are only in the browser. Undo ends at a reload, a number isn't saved until its field is left, and a browser that's killed can lose its last minute.

## Stet's parts

It uses the look, data_table, zoomable, undo, uploads, icons, dialog, menus, tabs, toasts, tooltips and shortcuts. These were left:

- combobox, since a stack has few possible uses, and each is chosen by its drawing.
- sortable, since a move takes a number of pieces, and stacks have no order to change.
- panes, since the plan scrolls with the page, and is one column on a phone.
- diff_view, which compares text, where the two lists differ in geometry.
- data_table for the holes in the part form, which are fields of a draft, with nothing to sort or select.
