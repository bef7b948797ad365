# Notes

## Open questions
None.

## What must always hold
1. Every finger has exactly one matching gap, and each corner belongs to exactly one panel. So no two panels claim the same spot, and no joint has a hole in it.
2. Each edge has an odd number of fingers, and none is narrower than the material is thick.
3. The finished inside size is the one that I asked for, whatever the lid, and so is each compartment that I gave a size.
4. Each panel comes off the laser in one piece, at the size that it was meant to be, clear of the others and with its letters on it. That's the same on a sheet, turned or not.
5. A box that can't be made is refused with a reason, before any material is wasted.
6. The box can be put together in README.md's order, and a lift-off or sliding lid comes off again.
7. The finished notch is the size that I asked for, in the middle of the front, and changes only the front.
8. The sheets together hold every part exactly once for each copy, wholly on its sheet.
9. I can't save a sheet by splitting a job into runs of up to 12 copies, or, where pieces may turn, by swapping the sheet's sides.
10. Old and new sheets never mix, and every earlier sheet that's left beyond the end of a new set is named.
11. Saving never replaces a file whose name I didn't type, unless it's an earlier sheet.

## Other rules
### What can be asked for
- Lengths have up to three decimals, and are at most 10 m. The sheet is at least 0.1 mm thick, and the kerf is less than that thickness. Neither has a default, since a wrong guess would waste a sheet.
- The inside is measured from wall to wall, dividers included, and from the floor to the underside of the lid. Its width, depth and height, and the dividers' height, each have to be at least three thicknesses.
- Dividers can't be taller than the inside. `--divider-height` is ignored if there are none.
- No compartment may be narrower than the sheet is thick. Sizes without an `auto` have to add up to the inside exactly, with the dividers. A single number is a count, and never a size.
- There can be 50,000 compartments each way, which is more than can be drawn. A thousand each way makes 850 MB of SVG, in 25 seconds and 3 GB of memory, and all three grow with the number of crossings and of copies. 50,000 one way takes over a minute.
- `--test-only` needs the size of a box that can be made, and any notch has to suit that box. It ignores `--copies`, and only the joint has to fit the sheet.
- If a part can't fit on an empty sheet, the first such is named, with the smallest sheet that would take every part. The longer side comes first, or with `--keep-grain` the width.
- A notch is refused with exit 1, but only after every other reason for that, including a part that doesn't fit the sheet. It's refused before `-o` is asked for.

### The parts
- Fingers are counted on both panels together, between the corners, or up to the rim where there's no corner. An edge gets the odd count that's nearest to its length over the wanted width, at least three, and no more than the thickness allows. A tie goes to the larger count. The micrometres that don't divide evenly go to the two end fingers.
- The front and the back own the corners. Joints have no play.
- Inside corners aren't relieved, so a round beam leaves a fillet of half a kerf in each.
- Dividers run from wall to wall, so there are no L-shaped or merged compartments. They have tabs in the walls, and none in the floor. Those between columns are slotted from above, and those between rows from below.
- A lift-off lid's walls are a thickness taller, to hold the plug above the inside height. Its play is on each side of the plug.
- A sliding lid pulls out at the front by a handle, which sticks out three thicknesses. It runs in a slot through each side, under a rail that's three thicknesses tall. Its play is above it and at its sides.
- A notch is measured down from the front's own top edge. If it can't be centred exactly, it's half a micrometre to the left.

### The drawing
- All lines are 0.1 mm wide, and only their colour tells cuts from engraving. Each piece's engraving comes first, then its holes, and then its outline.
- Letters run from A to Z and then AA. A panel's all shrink together, with no smallest size, until they fit and only a divider's own letter, or the framed one, is in line with its holes or its slot.
- The front's letters only move for a notch if it's in the way of one. Then they're placed afresh, and the framed one and the floor's may go beside the notch or under it.
- From the second copy on, groups' names end in `-copy-2` and so on, in the order of the sheets.

### Sheets
- Pieces may lie exactly 3 mm and a kerf from each other and from the edge.
- All the copies are packed together, on the sheet as it was typed, unless swapping its sides or joining smaller runs saves a sheet. Joined runs then fill up each other's gaps, so a sheet may hold parts from several. The same command always gives the same layout.
- The test joint goes on the first sheet that has room for both its pieces once the parts are placed, and never adds a sheet. `--keep-grain` applies to it too.

### Saving
- Without `--sheet`, `-o` replaces an existing file, and follows links.
- A sheet's number goes before a final `.svg` in lower case, or else at the end of the name.
- A file's title is its first `<title>` that isn't in a comment.
- A sheet's name that's a symbolic link, a folder or a read-only file is reported as one that can't be written, whatever its title. Of all the names that are in the way, the lowest number is reported. A read-only earlier sheet that's left over is named like any other.
- Sheets are prepared in a hidden folder beside them, `.fingerbox-saving`, and runs that save in the same folder take turns.
- If a run is killed, the power fails, or the disk fails again while the old sheets are being put back, some sheets may be missing, and the old ones stay in that hidden folder. The next run that finds nothing in its way removes it, and running the same command again completes the set.
