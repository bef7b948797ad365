# Notes

## Open questions
SPEC.md is a short brief. These are the answers that the program gives until the owner says otherwise.
- **Which lid styles?** Open, closed with fingers, lift-off and sliding.
- **Which divider layouts?** A grid of columns and rows, each of its own size. Every divider runs from wall to wall, so there are no L-shaped or merged compartments.
- **Does the inside size include the dividers?** Yes: it's measured from wall to wall, and from the floor to the underside of the lid.
- **How large can a number be?** Lengths are millimetres with up to three decimals, and at most 10 m. The sheet is at least 0.1 mm thick. A number outside that is taken for a slip, and refused.

## What must always hold
1. Every finger has exactly one matching gap, so no two panels claim the same spot, and no joint has a hole in it.
2. Each corner of the box belongs to exactly one panel.
3. Each edge has an odd number of fingers, and none is narrower than the material is thick.
4. The finished inside size is the one that I asked for, whatever the lid, and so is each compartment that I gave a size.
5. After the laser has burned away its sliver, each panel is the size that it was meant to be.
6. Each panel comes off the laser in one piece, clear of the others, with its letters on it.
7. A box that can't be made is refused with a reason, before any material is wasted.
