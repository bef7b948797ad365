# Notes

## Open questions
None.

## What must always hold
1. Every finger has exactly one matching gap, so no two panels claim the same spot, and no joint has a hole in it.
2. Each corner of the box belongs to exactly one panel.
3. Each edge has an odd number of fingers, and none is narrower than the material is thick.
4. The finished inside size is the one that I asked for, whatever the lid, and so is each compartment that I gave a size.
5. After the laser has burned away its sliver, each panel is the size that it was meant to be.
6. Each panel comes off the laser in one piece, clear of the others, with its letters on it.
7. A box that can't be made is refused with a reason, before any material is wasted.
8. The box can be put together in README.md's order, and a lift-off or sliding lid comes off again.
9. The sheets together hold every part exactly once for each copy, wholly on its sheet and clear of the others.
10. Turned or not, each piece comes off the laser just as it does without `--sheet`, letters included.
11. Old and new sheets never mix.
12. The finished notch is the size that I asked for, in the middle of the front.
13. A notch changes only the front.
14. Saving never replaces a file whose name I didn't type, unless it's an earlier sheet.
15. Every earlier sheet that's left beyond the end of a new set is named.
16. I can't save a sheet by splitting a job into runs of up to 12 copies, or, where pieces may turn, by swapping the sheet's sides.

## Other rules
- Dividers make a grid. Each runs from wall to wall, so there are no L-shaped or merged compartments.
- The inside size includes the dividers. It's measured from wall to wall, and from the floor to the underside of the lid.
- Lengths have up to three decimals, and are at most 10 m. The sheet is at least 0.1 mm thick. A number outside that is taken for a slip, and refused.
- There can be 50,000 compartments each way, which is more than can be drawn. A thousand each way makes 850 MB of SVG, in 25 seconds and 3 GB of memory, and all three grow with the number of crossings and of copies. 50,000 one way takes over a minute.
- Fingers are counted on both panels together, between the corners, or up to the rim where there's no corner. An edge gets the odd count that's nearest to its length over the wanted width, at least three, and no more than the thickness allows. A tie goes to the larger count. So the width, depth, height and dividers' height each have to be at least three thicknesses.
- The micrometres that don't divide evenly among an edge's fingers go to the two at its ends.
- The kerf has to be less than the thickness. Neither has a default, since a wrong guess would waste a sheet.
- No compartment may be narrower than the sheet is thick. Sizes without an `auto` have to add up to the inside exactly, with the dividers.
- Compartments that are `auto` are equal to within a micrometre.
- `--divider-height` is ignored if there are no dividers.
- `--test-only` still needs the size of a box that can be made, and any notch has to suit that box.
- A single number after `--columns` or `--rows` is a count, and never a size.
- Dividers have tabs in the walls, and none in the floor. Those between columns are slotted from above, and those between rows from below.
- A lift-off lid is a cover with a plug under it. The walls are a thickness taller, to hold the plug above the inside height.
- A sliding lid pulls out at the front by a handle, which sticks out three thicknesses. It runs in a slot through each side, under a rail that's three thicknesses tall.
- The plug, on each side, and the sliding lid have a tenth of a thickness of play. Joints have none.
- A notch is measured down from the front's own top edge. If it can't be centred exactly, it's half a micrometre to the left.
- A notch that would cut into the joint between a divider and the front, or come within a thickness of a divider's holes, is refused with exit 1, as `120x80x40 --columns 2 --notch 24x10` is. It may pass over a divider that's low enough.
- A notch is refused only after every other reason for exit 1, including a part that doesn't fit the sheet. It's refused before `-o` is asked for.
- Letters run from A to Z and then AA, starting with the floor, the front, the back, the left and the right. They shrink to fit a crowded piece, and so that only a divider's own letter, or the framed one, is in line with its holes or its slot.
- Letters have no smallest size, and a panel's all shrink together.
- The front's letters stay as they are unless the notch is in the way of one. Then they're placed afresh, and the framed one and the floor's may go beside the notch or under it.
- Inside corners aren't relieved, so a round beam leaves a fillet of half a kerf in each.
- All lines are 0.1 mm wide, and only their colour tells cuts from engraving.
- Cut lines stay 3 mm and a kerf from other pieces' and from the edge. Exactly that much is enough.
- Without `--sheet`, all the pieces go on one page, which isn't fitted to any laser's bed.
- Copies have the same letters. From the second on, their groups' names end in `-copy-2` and so on. `--test-only` ignores `--copies`.
- Counting pieces as the rectangles around their cut lines, no part lies on a later sheet while an earlier one has room for it. No sheet is empty, and allowing turns never takes more sheets than `--keep-grain`. The count may not be the fewest possible, so a larger sheet may take more, but the same command always gives the same layout.
- All the copies are packed together, on the sheet as it was typed, unless swapping its sides or joining smaller runs saves a sheet. Joined runs then fill up each other's gaps, so a sheet may hold parts from several.
- Copies are numbered in the order of the sheets.
- The test joint comes once. It goes on the first sheet that has room for both its pieces once the parts are placed, and is left out if none has. `--keep-grain` applies to it too.
- If a part can't fit on an empty sheet, the first such is named, with the smallest sheet that would take every part. The longer side comes first, or with `--keep-grain` the width. With `--test-only`, only the joint has to fit.
- `-o` replaces an existing file, all or nothing. A refused box leaves it alone.
- With `--sheet`, the number goes before a final `.svg` in lower case, or else at the end of the name. If one sheet can't be written, every file is left as it was. A read-only earlier sheet that's left over is named like any other.
- A file's title is its first `<title>` that isn't in a comment.
- A sheet's name that's a symbolic link counts as a file that can't be written, as a folder or a read-only file does, whatever its title. A pipe, or a file that can't be read, isn't an earlier sheet. Of all those that are in the way, the lowest number is reported. Without `--sheet`, `-o` follows links.
- If a run is killed, or the power fails, while sheets are being replaced, some may be missing. Those that are there are all old or all new, and running the command again completes the set.
- Sheets are prepared in a hidden folder beside them, `.fingerbox-saving`. If a run is killed, or the disk fails again while the old sheets are being put back, it's left behind with them in it, and the next run that finds nothing in its way removes it. Runs that save sheets in the same folder take turns.
