# Reviews

## 2027-01-07, after the thumb notch (4f031e3)
**No bug found.**

### What was tried
- 23,000 random boxes, leaning to the edge of each rule, with 11,000 notches and 4,000 sets of sheets. A separate checker read each SVG, burned the kerf away and stood the panels up. At sampled points it checked that they fill the ordered box exactly once, with the notch centred and the letters on material. It also checked compartments, spacing, copies, turns, the list of sheets and the sheet that a refusal asks for.
- Odd numbers, layouts and file names, and each limit of the notch's range. Four drawings were looked at.
- Saving over links, hard links, folders and a named pipe, to a full output, and under a limit on file size. 150 runs were sent a signal at a random moment, and four were run at once, 20 times. Old and new sheets never mixed within a set.
- Large inputs. 100 copies of a 20 by 15 tray took under a second, 300,000 pieces took 9 seconds, and 50,000 columns took 50.
- Not tried: read-only files, since the review ran as root, a real power cut, and a real laser.

### For the owner to decide
Each follows from README.md or NOTES.md, but could hurt a user. `BOX` stands for `120x80x40 -t 3 -k 0.15`.

1. **Following the advice about the test joint replaces sheet 1.** `50x50x50 -t 3 -k 0.15 --lid closed --sheet 62.45x62.45 -o cube.svg` saves six sheets and says `use --test-only`. Adding that to the same command puts the test joint in cube-1.svg, so the box loses a panel. It also calls cube-2.svg `Left over from before`, though that's still needed. Should the advice say to use another name?
2. **Only one leftover sheet is reported.** `BOX --sheet 140x140 -o b.svg` with `--copies 3` saves seven sheets. Without the copies it saves two, and names just b-3.svg. Delete that and run it again, and there's no warning, though b-4.svg to b-7.svg are still there to be cut by mistake. Should all be named?
3. **A sliding lid's rails are long and thin.** In `200x400x40 -t 3 -k 0.15 --lid slide`, each is a strip of 9 by 3 mm that's 353 mm long, and held only at the back. Strength isn't modelled, and there's no warning. Try one on a laser.
4. **The advice for a refused notch can't always be followed.** With `BOX --columns 2`, no notch is possible. Yet `--notch 200x3` is told that it `has to be from 3 x 3 to 114 x 37 mm`, and `--notch 3x3` is told to `make the notch smaller`, as well as to move or lower the divider. This goes with the first open question in NOTES.md.
5. **Letters shrink without warning.** They're 4.2 mm tall on `BOX`. On the front they're 1.6 mm with `--columns 20`, and 1.1 mm with `--notch 114x37`, which a 0.15 mm beam may blur.
6. **A folder as `-o` gives sheets that are hard to find.** With `--sheet`, `-o .` saves the hidden files `.-1` and `.-2`, and `-o trays/` saves `trays/-1` and `trays/-2`. It exits with 0 and doesn't name them. Without `--sheet`, `-o .` is refused.
7. **Ctrl-C can leave a set of sheets incomplete,** as NOTES.md says of a killed run. The old ones are then in `.fingerbox-saving`, which the next save of sheets in that folder removes, even one that's for another box and fails.
