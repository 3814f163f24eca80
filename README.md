# Parts Salvage

A wardrobe's design changes halfway through a run. This page compares the old and new parts lists with the pieces already cut, and proposes which to use as they are, trim, give another role or scrap. It has no server, and keeps the job in the browser. It's written in Stet, whose pages are experimental, and has been tried only in Chromium.

    stet run --watch    # serves the page, which opens on a sample job
    stet prove --thorough && stet test --thorough --scripts
    stet release        # writes the site to site/dist

1. **Parts lists.** Load each design from a CSV file, paste it from a spreadsheet, or type it in. Enter how many old pieces exist, and how many new wardrobes to build.
2. **Plan.** Choose a stack to see the new part drawn over the old piece. Move some or all of it to another part or to the scrap, or lock it, and the rest is planned round your choice. There's Undo and Redo.
3. **Tickets.** Print a sheet for sorting the old pieces, and a ticket for each stack that needs rework.
4. **Cut list.** Print or download what must still be cut.

The proposal saves the most new board, then takes the least work, and then leaves the smallest offcuts.

## A parts list

    code,name,quantity,material,length,width,thickness,grain,edges,holes
    DR,Door,2,Oak,2016,497,18,lengthwise,L1 L2 W1 W2,100 22 35 B 13 | 944 460 5

All ten headings are needed, in any order, and a list with any mistake is refused whole. Other columns are ignored, but text with no heading over it is a mistake, unless it's left of all the headings, since it may be holes that a spreadsheet has split off. Sizes are finished sizes in millimeters, and the quantity is for one wardrobe. The grain is `lengthwise`, `crosswise` or `any`. Seen from face A, edge L1 is near, L2 far, W1 left and W2 right. A hole is its distance from W1, its distance from L1 and its diameter. One that doesn't go through adds the face or edge that it's drilled in, and its depth.

## What's proved

The search and the matching only suggest pairings. `Plan` checks each one as it takes it, and these hold for every plan, whatever is overridden. The claims are in site/src/rules.

- A piece is never given to a larger part, to another thickness, or to the wrong grain direction (plan.stet, fit.stet).
- No unwanted hole remains. If any bit of an old hole is inside the trimmed piece, the new part has that very hole (fit.stet). Turning or flipping a piece loses no hole, and changes no hole's diameter or distance from the edges (pose.stet).
- Every existing piece is in exactly one stack, which either becomes one new part or is scrapped (plan.stet, outcome.stet).
- The salvaged pieces and those still to cut add up to exactly what's needed of each part (plan.stet), and the cut list has the same total (cut_list.stet).
- A pairing's cuts leave exactly the new length and width, and the holes to drill are just those that are missing (work.stet).
- The check accepts a part that hasn't changed (fit.stet).

The proofs leave out calls that overflow, which takes numbers far larger than the page accepts.

## What's only tested

- That a pairing is found whenever one is possible, and that the proposal is the best. The search and the matching are each compared with trying everything, on small cases.
- Which face or edge a blind hole is in once its piece is turned or flipped, and its depth there.
- Which edges need finishing, and whether a stack is called "use as is" or "rework".
- That overrides are followed.
- Reading and writing lists, saving, Undo, and all that the page draws, says and prints.

## Where the brief was silent

- One piece makes one part. Its offcut isn't used again, however large.
- The material has to match too, by name, ignoring capitals from A to Z.
- A new part with `any` grain may lie either way. An old piece with `any` grain may have been cut either way, so it can't be a part that needs a direction.
- An old hole is wanted only if its place, diameter, face and depth match exactly. Nothing is plugged or drilled larger. A hole in an edge is taken to be midway through the thickness.
- A hole that's cut away has to be 3 mm clear of the new part, and pieces may be flipped over. Both are settings, so turn flipping off for board with one good face.
- A finished edge that the new part doesn't need is left on, and the steps say so. Stripping it would leave the piece undersized.
- No allowance is made for the thickness of edging.
- An override that a later change makes impossible stays listed with the reason, and is followed only as far as the rules allow.

## Stet's parts

It uses the look, data_table, zoomable, undo, uploads, icons, dialog, menus, tabs, toasts, tooltips and shortcuts. These were left:

- combobox, since a stack has few possible uses, and each is chosen by its drawing.
- sortable, since a move takes a number of pieces, and stacks have no order to change.
- panes, since the plan scrolls with the page, and is one column on a phone.
- diff_view, which compares text, where the two lists differ in geometry.
- data_table for the holes in the part form, which are fields of a draft, with nothing to sort or select.
