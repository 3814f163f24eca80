# Parts Salvage

A wardrobe's design changes halfway through a run, and some pieces have been cut already. This page tells the shift supervisor which of them to use as they are, which to rework and which to scrap. It prints the rework tickets, and a list of what must still be cut. It has no server, and keeps the job in the browser.

    stet run --watch    # serves the page, which opens on a sample job
    stet prove --thorough && stet test --thorough --scripts
    stet release        # writes the site to site/dist

## A first job

In this example the sides get shorter, the back gets thicker, and the shelves stay as they are. Start in a browser with no saved job.

1. Click **Start your own job**.
2. Under "The old design", click **Load**. Paste this list, and click **Load pasted list**.

```csv
code,name,quantity,material,length,width,thickness,grain,edges,holes
S,Side,2,Oak,2100,580,18,lengthwise,L1,100 50 5
H,Shelf,3,Oak,900,560,18,lengthwise,L1,
K,Back,1,HDF,2100,940,3,any,,
```

3. Do the same under "The new design", with this list.

```csv
code,name,quantity,material,length,width,thickness,grain,edges,holes
S,Side,2,Oak,2000,580,18,lengthwise,L1 W2,100 50 5 | 1900 50 5
H,Shelf,3,Oak,900,560,18,lengthwise,L1,
K,Back,1,HDF,2000,940,6,any,,
```

4. Under "Pieces cut", enter 4 for the side, 5 for the shelf and 2 for the back. Set "New wardrobes to build" to 3.
5. Click **Plan**. It says "9 of 11 pieces saved" and "Plan mark 2445-6475", and has three stacks. A *stack* is the pieces of one old part that are treated alike. Click each to see its drawing and its fate.

| Stack | Fate |
|-|-|
| 4 × S Side → S Side | Rework |
| 5 × H Shelf → H Shelf | Use as is |
| 2 × K Back → Scrap | Scrap |

6. Click **Tickets**. There's a sheet for sorting the old pieces, and "Ticket 1 of 1" has these steps for the 4 sides.

```text
Lay it with face A up and edge L1 nearest you.
Cut 100 mm off the right end (W2), leaving 2000.
Finish the right end (W2).
Drill Ø5 right through at (1900, 50).
```

7. Click **Cut list**. It says "9 pieces still to cut", and its table includes these figures.

| Part | Needed | Salvaged | To cut |
|-|-|-|-|
| S Side | 6 | 4 | 2 |
| H Shelf | 9 | 5 | 4 |
| K Back | 3 | 0 | 3 |

The last two screens each have a **Print** button, and the cut list can be downloaded. If you disagree with a stack, see [Overrides](#overrides). Every change has Undo and Redo.

## What's proved

A search suggests what each piece should make. Every suggestion is checked, even under an override, and is left out if it fails. It's proved that whatever passes keeps the rules below. It isn't proved that the plan is a good one, or that it follows the overrides. The claims are in the files named, mostly in site/src/rules.

- **The part fits.** A piece never goes to a larger part, another thickness or material, or the wrong grain direction. The part lies wholly on the piece, which is flipped only if that's allowed. Turning or flipping never mirrors a piece, and its holes and finishes go with it (fit.stet, layout.stet, pose.stet).
- **No unwanted hole remains.** Each old hole is clear of the part by the gap that's set, or what the trim leaves of it lies within a new hole on the same center. After drilling, the part has just the holes in its list (fit.stet, work.stet).
- **The work is just what's needed.** A single part's cuts leave exactly its size, at the place that was checked. The holes to drill are just those that are missing or too small. The edges to finish are just those that need it and are bare or newly cut. Each hole to drill out is in the work once. A piece is "use as is" only if it has the part's size, holes and finishes already (work.stet, outcome.stet).
- **Several parts can be sawn out.** A piece makes 12 at most, or one with that setting off, and they're a kerf apart. The cuts can be made in their order, and each part comes out whole, from the place that was checked (layout.stet, sawing.stet).
- **The check doesn't refuse everything.** It accepts an unchanged part, and a suggestion that passes gets its pieces, unless they run out or would make a part to spare (fit.stet, plan.stet).
- **The counts add up.** A plan has its job's pieces, needs and settings, and every piece is in exactly one stack. If the codes are unique, each new part's stacks and cut list add up to its quantity times the wardrobes. An override holds back only the pieces that it uses or scraps (planner.stet, following.stet, outcome.stet, cut_list.stet, job.stet).
- **A part is what was entered.** An accepted part has what its fields give, including a grain and just the holes listed, which keep their limits. Loading or editing a list never repeats a code. Saving a part loses no other, and a valid one is refused only if its code is taken or it has changed meanwhile (draft.stet, parts_csv.stet, job.stet).
- **Loading keeps what it should.** A list that's loaded over the sample leaves none of its counts, overrides or other list. In any other job, the other list and the remaining codes' counts stay. A saved job is refused if a code repeats or a hole's center is off its panel, and any part that the page accepts passes that check (job.stet, state.stet, draft.stet).

The proofs begin with a part's fields, and end with one plan's stacks, work and cut list. They leave out numbers too large to calculate with, which would stop the page. A slip in one of these definitions could get past them: holes and turns (solid.stet, where a round hole counts as a square), `Hole.can_become`, `after_trim`, `SawCut.kept`, `SawCut.rest`, `unicode.name_key`, `Part.is_well_formed`, `Job.has_lists_of` and `Job.pieces_cut`.

## What's only tested

- **Reading lists and forms** is tested, including that good lists and holes are accepted (parts_csv.tests, draft.tests).
- **Finding a pairing whenever there is one** is compared with trying every place on small panels (search.tests, packing.tests).
- **The proposal's quality** is compared with trying every plan of small jobs, and with searching each offcut by itself (planner.tests, sharing.tests).
- **Following the overrides** is tested by random runs of moves, locks and changes to the job (moves.tests, locking.tests, job.tests). So is that a lock or a list's order changes no stack.
- **A ticket's steps** are followed by a model joiner, who has to end up with its parts (bench.tests).
- **The plan mark** is compared with a plain model, and with marks from earlier releases (plan_mark.tests). That it repeats on each printed page was only checked by eye.
- **Saving and reopening a job** is tested, including jobs from earlier releases (state.tests, saved_override.tests).
- **All that the page draws, says and prints** is only tested, and so is that it shows the plan for the job as it now stands. The tests include the largest sizes and counts, and the example above (app.tests, readme.tests).

The tests' shared helpers are in site/src/testing.

## The rules

### Parts lists

Load a list from a CSV file, paste it from a spreadsheet, or add its parts one by one. A list needs all ten headings, in any order. One with any mistake is refused whole, and changes nothing. Sizes are finished sizes in millimeters, and the quantity is for one wardrobe. The grain is `lengthwise`, `crosswise`, or `any` for board with no grain, and can't be left blank.

Seen from face A, edge L1 is near, L2 far, W1 left and W2 right. A hole is its distance from W1, its distance from L1 and its diameter. A blind hole adds its face or edge and its depth, as in `100 22 35 B 13`. A hole in an edge is taken to be midway through the thickness.

These holes are refused, in a list and in the part form:

- A hole in a face can't be more than 2 mm deeper than the board is thick. From the thickness up to that, it's a through hole.
- A hole in a face, or right through, can't be wider than the panel's length or width. It may break out at an edge.
- A hole in an edge has to be narrower than the thickness, and can't go past the opposite edge.

Other columns are ignored, but these signs of a damaged list count as mistakes:

- An ignored column, with a heading or without, has text that reads as a hole. One hole is enough, if it's the whole cell or is set apart by `|`, `;`, a comma or a line break. A hole within a sentence passes for a note, and so does a fragment, such as the 5 of a depth of 12,5.
- Text that reads as a hole is under one of the ten headings, to the right of the holes.
- Text has no heading over it, and isn't left of all the headings.
- A cell has several lines and a row's worth of separators, and isn't all holes. Two stray quotation marks do that.

Loading a list replaces just that design, and counts and overrides stay with the codes that remain. The sample is different. While both lists are still the sample's, the page says so, and warns that loading either starts a new job. One Undo brings the sample back. The sample's other list, counts and overrides go, and so do its title and wardrobes, except for either that you've changed. Once you edit, add or remove one of its parts, it's a job like any other, so begin a real job by loading a list or with "New job".

### Settings

The settings start out as below. They apply to the sample too, and stay when the job is replaced.

| Setting | At first |
|-|-|
| Least gap from cut to old hole | 3 mm |
| Saw kerf, from 0 to 10 mm | 4 mm |
| A piece may make several parts | On |
| Pieces may be flipped over | Off, since board may have one good face |

### What a piece can become

The proposal aims to save the most new board, then to take the least work, and then to leave the smallest offcuts. It makes no part to spare, and a list's order doesn't affect it.

- The part can't be larger than the piece, and the thickness and material have to match. A material's capitals don't count, but its accents do.
- A new part with `any` grain may lie either way. An old piece with `any` grain can't be a part that needs a direction.
- An old finish counts only where the part lies along that edge, uncut. One that isn't needed is left on, even at a joint, and the steps say so. Edging's thickness is ignored.

### Old holes

Nothing is plugged, so each old hole has one of three fates.

- It's **kept** if the new part has a hole with the same place, diameter, face or edge, and depth. One that lies wholly inside a kept hole needs no work either.
- Otherwise it's **drilled out**, if the new part has a hole on the very same center that's wider or deeper, and neither narrower nor shallower. That's in the same face or edge, except that a blind hole in a face may be drilled right through. If it could become either of two holes, it becomes the narrower, and the other is drilled afresh.
- Otherwise it's **cut away**, and has to be clear of the part by the gap that's set.

A hole in a trimmed edge counts as a hole in the new edge, with whatever depth is left. If none is left, it's cut away.

Drilling out is rework, and counts as much as drilling afresh. Its step comes before the fresh holes, and gives the place and the old and new sizes. Holes with the same sizes and face or edge share a step, as do two old holes that become one. The drawing rings such a hole. Where there's work on holes that share a center, their marks are nested, whatever order they're listed in. The smallest hole's is innermost, and each is drawn large enough to see.

### Several parts from one piece

With this setting off, a piece makes one part, and the kerf changes nothing. With it on, these rules hold.

- A piece makes 12 parts at most, and each keeps all the rules above.
- Each cut runs straight across the piece, or across a bit that an earlier cut left. A cut between two parts takes the kerf, and a trim may be thinner than the blade.
- Unless an override or the limit of 12 prevents it, the proposal saves at least as much as with the setting off, and throws away nothing that could make a part on the cut list.
- A stack that makes one part has the same steps as with the setting off. One that makes several is drawn as it's listed, with its parts numbered, and a number moves aside for a hole to drill if there's room. Its steps name each bit by its parts and size, give the fence's setting, and then turn, finish, drill and label each part.

### Overrides

Choose a stack on the Plan screen, and lock it, move its pieces or strike a part off it. The rest is planned round your choice. Each choice is listed under "Your overrides" until you release it.

**To keep a stack as it is, click Lock.** The plan doesn't change.

- Its pieces then make just those parts, cut as they are. A single part is always cut in the way that's least work.
- Other pieces of that old part are still planned freely. If some join the stack, you can lock it again.
- **Unlock** releases only the lock. A move under it stays listed, and is in force again afterwards.

**To use pieces for something else, move them.** Enter how many, and click a part or Scrap. A stack can't be moved to a part that it makes already.

- A piece that you move to a part makes that part, and the rest of it is planned like any offcut. One that you scrap makes nothing.
- The stack shrinks by just the pieces that you moved, unless it's the scrap. Pieces that you moved there earlier go last, and only those that go leave their earlier move.
- No other piece of that old part takes their place, not even one that you moved earlier. So the page locks the pieces that stay, and that old part's other stacks that make a part from either end of the move.
- Until you release that, the old part's other pieces make no more of the parts of the stack that was left. The offcuts of this move and of later ones may. So may an earlier move's, once you move a piece from the scrap to that part.
- A move can push out parts that the planner chose, but not one that's locked or that a piece was moved to. It can take its part from an earlier move's offcut, unless that would leave the earlier piece in the stack that you're moving from.

**To keep an old part from ever making a new one, click Strike off** beside that part. A strike outranks a lock or a move.

**If a later change makes an override impossible,** it stays listed with the reason, and is followed as far as the rules allow.

- Locked pieces make as much of their parts as still fits and is needed, and nothing else. They're free if that's none. If their parts no longer fit together, they keep one that they were moved to.
- Such a lock is cut down for good to what it's making when you lock one of its stacks again, or make a move of that old part with one of its parts at either end. That move also takes from an earlier move to either end any pieces that the counts don't allow.

**With "A piece may make several parts" off,** three things differ.

- An override for several parts is passed over.
- A moved stack shows as locked, and Unlock releases the move if there's no lock on top of it.
- A lock keeps the old part's other pieces from making its part. It still does, and keeps just its one part, once the setting is on again.

### Papers and the plan mark

Each stack that needs rework has one ticket. Any steps for pieces that are used as they are come after the sorting sheet.

The plan mark is on the Plan screen, on every paper and in each printed page's margin, but not in the cut list's CSV file. Papers with the same mark belong to the same plan, but for a chance of about one in a hundred million. The mark changes just when a stack, a step, a ticket's number, the cut list or any part in either list does.

### Jobs from earlier releases

A job from before "A piece may make several parts" opens with that off, and its pairings act as locks that were made with it off. A grain that the first release left blank is `any`. A hole that's now refused is still planned, but its part can't be saved again until the hole is put right.

## Limits

**A list can be wrong and still load.** A slip within the limits on holes goes unnoticed, such as a depth of 18 typed for 13. So may a list that's cut short within its last cell.

**With several parts to a piece, the search can miss the best plan.** With one part to a piece, its plan is the best there is.

- It tries a few ways to fill each piece, so it can miss a tight or intricate fit. With more than about a dozen old parts it tries fewer, which has cost up to 1.5% of the board saved.
- It shares pieces out in fractions, and then rounds. Of 300 small jobs of one width, 6 fell short, and together they lost under 0.1%. Mixed widths weren't measured.
- It counts work roughly, and doesn't count stacks. So it can leave a needless cut or edge, odd pieces can get their own tickets, and one changed count can rearrange any stack that isn't locked.

**Overrides can surprise you.** When a piece is scrapped, a twin in the scrap may be given a different part. A move may show no warning once a lower count has left it no piece. Ties between single parts are settled by a hash, so a lock or a list's order could change a stack, though that's very unlikely.

**The papers leave a few things out.** No step reopens a kept hole in an edge that's then finished. A long ticket's later pages have the mark, but not the ticket's number. The marks of holes that are close together, with different centers, may overlap.

**A job lives only in its browser,** and can't be saved to a file. Undo ends at a reload, a number isn't saved until its field is left, and a browser that's killed can lose its last minute. Stet's pages are experimental, and this one has been tried only in Chromium.

**Long lists take time.** With 40 parts of one board in each list and 500 wardrobes, planning again took 0.3 to 0.7 s, and drawing about half a second. Planning can take twice as long after a lock. With 250 parts it took about 4.5 s, or under 1 s with one part to a piece. A harder job of that size, with any grain and 125 overrides, took about 20 s and 6 s.

## Stet's parts

The page uses the look, data_table, zoomable, undo, uploads, icons, dialog, menus, tabs, toasts, tooltips and shortcuts. It leaves these:

- It needs no combobox, since a stack has few possible uses, and each is chosen by its drawing.
- It needs no sortable, since a move takes a number of pieces, and stacks have no order to change.
- It needs no panes, since the plan scrolls with the page, and is one column on a phone.
- diff_view compares text, where the two lists differ in geometry.
- data_table doesn't suit the holes in the part form, which are fields with nothing to sort or select.
