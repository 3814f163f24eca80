# Reviews

Bugs 1 to 5 below have since been fixed. So have two points for the owner: a moved piece that takes another's place, and holes in a second column. She has left the other points as they are.

## 2027-01-08, of 8dfe20f

I drove the built page in Chromium. These three bugs were seen, and none broke a rule on size, thickness, grain or holes.

Rows go under `code,name,quantity,material,length,width,thickness,grain,edges,holes`. The settings are those of a browser with no saved job, and there's 1 wardrobe unless a case says otherwise.

### Bugs, worst first

**1. A locked stack that has since lost a part can't be moved to the scrap.**

- Input: 3 are cut of `S,Side,1,Oak,2100,580,18,lengthwise,,`. The new list is `H,Shelf,2,Oak,500,560,18,lengthwise,,`, for 2 wardrobes. Lock "1 × S Side → 4 × H Shelf". Change to 1 wardrobe, so that the stack is "1 × S Side → 2 × H Shelf". Choose it, and move it to Scrap.
- Right: all 3 sides are scrap, and 2 shelves are still to cut. README.md says that a piece that's moved to the scrap makes nothing, and that no twin takes its place.
- Seen: the plan and its mark, 1138-5701, don't change, so the side keeps its ticket and the shelves stay off the cut list. Yet the overrides list "Scrap 1 × S Side" and "Make no more H Shelf from S Side", with no warning on either. The lock says "the counts allow only 0", though it still holds the piece. A second move does nothing either, and the third works.
- It's the same after a part is struck off a locked stack, or grows. With 10 sides and 6 wardrobes, lock the stack and make the shelf 600 long. Move all 4 of "4 × S Side → 3 × H Shelf" to Scrap, and 3 of them stay.

**2. A move can scrap the wrong stack, and undo an earlier move.**

- Input: 2 are cut of `P,,1,Oak,2000,500,18,lengthwise,,`. The new list is `A,,1,Oak,600,500,18,lengthwise,,`, `B,,1,Oak,900,500,18,lengthwise,,` and `C,,3,Oak,900,500,18,lengthwise,,`. Move "1 × P → B + C" to A, then "1 × P → 2 × C" to Scrap, and then "1 × P → Scrap" to C. The plan is now "1 × P → A + C" and "1 × P → B + C". Move "1 × P → B + C" to Scrap.
- Right: the other piece still makes A, since she moved it there and hasn't touched it since. README.md says that a piece that's moved to a part makes that part.
- Seen: "1 × P → B + C", which she scrapped, is still in the plan, and the piece that made A is scrap. Her first move is marked "the counts allow only 0", though no count has changed.

**3. A wider hole on the same center can hide the mark of one that's drilled out.**

- Input: 1 is cut of `S,Side,1,Oak,700,400,18,lengthwise,,100 50 5 A 8`. The new side is the same, but its holes are `100 50 5 | 100 50 35 A 12`.
- Right: the drawing has a ring round the hole that's drilled out, as README.md says and the ticket asks.
- Seen: the drawing has just a plain blue "To drill" dot, with no ring and no sign of the old hole. The steps are right. The ring shows if the wider hole is listed first.

### For the owner to decide

README.md allows each of these, but they could hurt.

- **A plan can get worse because a hole could be drilled out, though none is.** Take 5 of `P,,1,Oak,1200,400,18,lengthwise,L1,0 350 8 W1 20`, for `A,,3,Oak,300,290,18,lengthwise,L1 W2,` and `D,,2,Oak,400,80,18,lengthwise,,100 0 5 L1 30 | 400 50 10 W2 20`. Before drilling out, one piece made all five parts. Now they take two pieces and two tickets, and the mark is no longer 0113-8874, so it doesn't match papers that were printed before. Of 553 random jobs with mixed holes, 7 changed their mark with nothing drilled out. Another saved less board than before, 5.41 m² against 5.55.
- **A piece that was moved earlier can take a scrapped piece's place.** Take 3 of bug 2's P, for 3 of A at 1200 long, 2 of B at 600 and 1 of C at 1400. Move "1 × P → C" to A, and then one of "2 × P → A + B" to Scrap. There are still 2 of A + B, and it's the stack that made just A that goes.
- **Moving a piece to the scrap need not add to the scrap.** A twin that was scrap may be given another part, so the sorting sheet can show as much scrap as before. That happened with several parts on and off.
- **A decimal comma can cut a hole's depth short without a warning.** In a comma-separated list with a column of notes after the holes, an unquoted `100 50 5 A 12,5` with no note is read as 12 deep. A piece with a hole 12 deep is then used as is.
- **A depth of 18 typed for 13 now gets a ticket to drill right through.** An old `100 50 5 A 12` and a new `100 50 5 A 18`, in board of 18, give "Drill out … to Ø5 right through". Before drilling out, an old blind hole couldn't become a through hole.

### What I tried

- **Holes:** trims to within 0.01 mm of a hole's end, holes that share a center, and holes that are wider but shallower, or in the other face.
- **Tickets:** a model of my own followed the 3,076 tickets of 1,282 random jobs, with 82 holes drilled out. Each gave just the listed parts, and the stacks and the cut list added up.
- **Overrides:** some 7,000 random moves, locks, strikes, changes of count or setting, and reordered lists, and then short runs of moves on plain panels. No lock or reordering changed a stack, and nothing panicked.
- **The build from before drilling out:** 553 random jobs with no hole that could be drilled out all kept their marks.
- **Lists and saving:** about 30 odd or damaged lists, odd numbers in the fields, double clicks, two tabs, Undo after "New job", full storage, and a saved job that's cut short.
- **Size and paper:** 250 parts a list, 432 holes in a panel, and the largest sizes and counts each took 2 s or less. PDFs of 250 parts had every part, and the mark on every page.

## 2027-01-08, a second review, of 7e9d05f

The code is as the review above found it, so its bugs are still open. I drove the built page in Chromium, and looked where that review hadn't. I saw two more bugs, both small, and neither breaks a rule on size, thickness, grain or holes. Rows and settings are as above.

### Bugs, worst first

**4. Locking and unlocking a stack loses the move that made it, if another part was overridden in between.**

- Input: 1 each is cut of `S,Side,1,Oak,700,400,18,lengthwise,,` and `K,Back,1,HDF,900,900,3,any,,`. The new list is `A,,1,Oak,690,400,18,lengthwise,,`, `B,,1,Oak,600,400,18,lengthwise,,`, `C,,1,Oak,500,400,18,lengthwise,,` and the same K. Move "1 × S Side → A" to C, and lock that stack. Move the back to Scrap. Then unlock "1 × S Side → C".
- Right: the side still makes C. README.md says that a piece that's moved to a part makes that part, and she never released the move. It does still make C if the back is left alone, and the back is of another board, so it should have no bearing.
- Seen: scrapping the back takes "Make 1 × C from S Side, and use the offcuts" off the overrides, without a word. After Unlock, the side makes B, and the mark goes from 5068-6116 to 4110-9543. The other half of the move, "Make no A from S Side", stays.

**5. A hole that's kept can hide one that's still to drill in the other face.** It's akin to bug 3, but the holes are of one size, and nothing is drilled out.

- Input: 1 is cut of `S,Side,1,Oak,700,400,18,lengthwise,,100 37 5 A 8 | 600 37 5 A 8`. The new list is `D,Divider,1,Oak,700,400,18,lengthwise,,100 37 5 B 8 | 100 37 5 A 8 | 600 37 5 B 8 | 600 37 5 A 8`, which has shelf pins in both faces.
- Right: the ticket's drawing shows that there are two holes to drill underneath, as its key and its steps say.
- Seen: it has just two "Hole kept" dots, so the piece looks finished. The steps are right.

### For the owner to decide

- **A move to a part can put the plan back as it was, with the stack that she moved still in it.** The review above saw the like only for moves to the scrap. Take 2 of `P,,1,Oak,1300,500,18,lengthwise,,`, for `A,,2,Oak,600,500,18,lengthwise,,` and `B,,4,Oak,400,500,18,lengthwise,,`. Move "1 × P → 2 × A" to B, which gives "A + B". Then move "1 × P → 3 × B" to A. The "3 × B" stays, "A + B" turns into "2 × A", and the mark is the first plan's again, 9827-1979. Four overrides are listed, and none has a warning. README.md lets a moved piece take another's place, but it also says that a move locks a stack such as "A + B".
- **Holes in a second column go unnoticed if it's left of `holes`.** With a first column `holes face B` that has `200 50 35 B 13`, the old list loads without that hinge cup, and the piece is used as is for a part that has none. The same column is refused on the right, and the message then suggests moving it to the left if it isn't a hole.
- **A list that's cut short within its last cell loads.** If an old row that ends `100 50 5 A 12 | 300 50 35 B 13` stops after the `12`, a piece that should be scrap is used as is. The parts table gives no count of holes to check against.
- **A kept hole in an edge can be edged over.** Take `T,Top,1,Oak,964,580,18,lengthwise,W2,964 50 8 W2 30`, for `T,Top,1,Oak,954,580,18,lengthwise,W2,954 50 8 W2 20`. The ticket says to cut W2 and finish it, and nothing about the hole, which edging tape would cover.
- **A long ticket's later pages don't say which ticket they belong to.** They have just the plan's mark, which every ticket shares. A side cut into 12 drawer fronts of four sizes took 58 steps and three pages of A4, and the second page began with a saw cut.

### What I tried

- **Drawings:** in 1,600 random jobs, I read back the 3,461 drawings, turned and flipped ones too. Each part, hole and edge to finish was where the lists and the steps put it, with the right mark.
- **What the search might miss:** in those jobs, a model of my own tried every 5 mm of 9,842 pairs of an old and a new part. It agreed on which pairs fit, and on the least work for each stack of one part. It found no room in the scrap or an offcut for a part on the cut list. In some 2,700 jobs of plain panels, no piece that was right as it was went to scrap while that part was cut from another size.
- **Overrides over time:** some 8,000 random steps in 1,306 jobs. Locked stacks kept their very steps as counts grew and other stacks were moved. Undo after a move gave back the same plan and overrides, as did a reload, and nothing panicked.
- **Files:** about 20 chosen as files, with other encodings and line endings, repeated headings and rows, and ends cut off. A list with formulas, quotation marks and line breaks in its codes and names was downloaded, and loaded back the same.
- **Mouse and keys:** double clicks on moves, strikes and releases at up to three widths, taps, the wheel over a count, and Ctrl+Z behind the part form. None changed what it shouldn't.
- **Paper and size:** PDFs in dark mode, and with codes of 48 characters, had nothing cut off. With 39 parts a list, and up to 232 shelf-pin holes in each of 13 sides, planning took 1.5 s.
