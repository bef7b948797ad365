# Notes

## Open questions
SPEC.md is a short brief. These are the answers that the program gives until the owner says otherwise.
- **Which lid styles?** Open, closed with fingers, lift-off and sliding.
- **Which divider layouts?** A grid of columns and rows, each of its own size. Every divider runs from wall to wall, so there are no L-shaped or merged compartments.
- **Does the inside size include the dividers?** Yes: it's measured from wall to wall, and from the floor to the underside of the lid.
- **How large can a number be?** Lengths are millimetres with up to three decimals, and at most 10 m. The sheet is at least 0.1 mm thick. A number outside that is taken for a slip, and refused.
- **How many compartments?** Up to 50,000 each way, which is more than can be drawn. A thousand each way makes 850 MB of SVG, in 25 seconds and 3 GB of memory, and all three grow with the number of crossings. 50,000 one way takes over a minute, since every pair of parts is tried for a joint. The alternative is to refuse more than a few hundred.
- **How shallow can a tray or a divider be?** Three thicknesses, for three fingers. The alternative is a single finger, which is odd too, but doesn't interlock.
- **How small can a letter be?** There's no limit, and a panel's letters all shrink together. Dividers 3 mm high in 1 mm sheet leave a whole wall with letters of half a millimetre. The alternative is to shrink only the crowded ones, or to leave them out.
- **Should inside corners be relieved?** They aren't, so a round beam leaves a fillet of half a kerf in each. That may stop a hard sheet such as acrylic from seating fully. The alternative is a small overcut, which would show.
- **Which laser software reads it?** Any that tells cuts from engraving by colour. All lines are 0.1 mm wide, so a driver that only cuts hairlines needs them thinner.

## What must always hold
1. Every finger has exactly one matching gap, so no two panels claim the same spot, and no joint has a hole in it.
2. Each corner of the box belongs to exactly one panel.
3. Each edge has an odd number of fingers, and none is narrower than the material is thick.
4. The finished inside size is the one that I asked for, whatever the lid, and so is each compartment that I gave a size.
5. After the laser has burned away its sliver, each panel is the size that it was meant to be.
6. Each panel comes off the laser in one piece, clear of the others, with its letters on it.
7. A box that can't be made is refused with a reason, before any material is wasted.
8. The box can be put together in README.md's order, and a lift-off or sliding lid comes off again.

## Other rules
- Fingers are counted on both panels together, between the corners, or up to the rim where there's no corner. An edge gets the odd count that's nearest to its length over the wanted width, at least three, and no more than the thickness allows. A tie goes to the larger count. So the width, depth, height and dividers' height each have to be at least three thicknesses.
- The micrometres that don't divide evenly among an edge's fingers go to the two at its ends.
- The kerf has to be less than the thickness. Neither has a default, since a wrong guess would waste a sheet.
- No compartment may be narrower than the sheet is thick. Sizes without an `auto` have to add up to the inside exactly, with the dividers.
- Compartments that are `auto` are equal to within a micrometre.
- `--divider-height` is ignored if there are no dividers.
- `--test-only` still needs the size of a box that can be made.
- A single number after `--columns` or `--rows` is a count, and never a size.
- Dividers have tabs in the walls, and none in the floor. Those between columns are slotted from above, and those between rows from below.
- A lift-off lid is a cover with a plug under it. The walls are a thickness taller, to hold the plug above the inside height.
- A sliding lid pulls out at the front by a handle, which sticks out three thicknesses. It runs in a slot through each side, under a rail that's three thicknesses tall.
- The plug, on each side, and the sliding lid have a tenth of a thickness of play. Joints have none.
- Letters run from A to Z and then AA, starting with the floor, the front, the back, the left and the right. They shrink to fit a crowded piece, and so that only a divider's own letter, or the framed one, is in line with its holes or its slot.
- Pieces are laid out on one sheet, with 3 mm of waste between them. It isn't fitted to any laser's bed.
- `-o` replaces an existing file, all or nothing. A refused box leaves it alone.
