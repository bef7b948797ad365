# Reviews
Cases 1, 2, 8, 9 and 10 have since been settled, and README.md gives their rules. A larger sheet may still take more, and the other cases stay as they are.

## 2027-01-07, after the thumb notch (4f031e3)
**No bug found.**

### What was tried
- 23,000 random boxes, leaning to the edge of each rule, with 11,000 notches and 4,000 sets of sheets. A separate checker read each SVG, burned the kerf away and stood the panels up. At sampled points it checked that they fill the ordered box exactly once, with the notch centred and the letters on material. It also checked compartments, spacing, copies, turns, the list of sheets and the sheet that a refusal asks for.
- Odd numbers, layouts and file names, and each limit of the notch's range. Four drawings were looked at.
- Saving over links, hard links, folders and a named pipe, to a full output, and under a limit on file size. 150 runs were sent a signal at a random moment, and four were run at once, 20 times. Old and new sheets never mixed within a set.
- Large inputs. 100 copies of a 20 by 15 tray took under a second, 300,000 pieces took 9 seconds, and 50,000 columns took 50.
- Not tried: read-only files, since the review ran as root, a real power cut, and a real laser.

### For the owner to decide
Each follows from README.md or NOTES.md, but could hurt a user. `BOX` stands for `120x80x40 -t 3 -k 0.15`.

1. **Following the advice about the test joint replaces sheet 1.** `50x50x50 -t 3 -k 0.15 --lid closed --sheet 62.45x62.45 -o cube.svg` saves six sheets and says `use --test-only`. Adding that to the same command puts the test joint in cube-1.svg, so the box loses a panel. It also calls cube-2.svg `Left over from before`, though that's still needed. Should the advice say to use another name?
2. **Only one leftover sheet is reported.** `BOX --sheet 140x140 -o b.svg` with `--copies 3` saves seven sheets. Without the copies it saves two, and names just b-3.svg. Delete that and run it again, and there's no warning, though b-4.svg to b-7.svg are still there to be cut by mistake. Should all be named?
3. **A sliding lid's rails are long and thin.** In `200x400x40 -t 3 -k 0.15 --lid slide`, each is a strip of 9 by 3 mm that's 353 mm long, and held only at the back. Strength isn't modelled, and there's no warning. Try one on a laser.
4. **The advice for a refused notch can't always be followed.** With `BOX --columns 2`, no notch is possible. Yet `--notch 200x3` is told that it `has to be from 3 x 3 to 114 x 37 mm`, and `--notch 3x3` is told to `make the notch smaller`, as well as to move or lower the divider. This goes with the first open question in NOTES.md.
5. **Letters shrink without warning.** They're 4.2 mm tall on `BOX`. On the front they're 1.6 mm with `--columns 20`, and 1.1 mm with `--notch 114x37`, which a 0.15 mm beam may blur.
6. **A folder as `-o` gives sheets that are hard to find.** With `--sheet`, `-o .` saves the hidden files `.-1` and `.-2`, and `-o trays/` saves `trays/-1` and `trays/-2`. It exits with 0 and doesn't name them. Without `--sheet`, `-o .` is refused.
7. **Ctrl-C can leave a set of sheets incomplete,** as NOTES.md says of a killed run. The old ones are then in `.fingerbox-saving`, which the next save of sheets in that folder removes, even one that's for another box and fails.

## 2027-01-07, a second look (806a7d4)
**No bug found.** The seven cases above are still open.

### What was tried
- The engraving of 8,000 random boxes, 2,600 of them notched, in sheet from 0.1 mm up. A separate checker read the strokes back as letters, using the program's own font. Each panel had the right letters, facing into the box, beside the right edges and holes, and out of line with other dividers. A notch changed no byte outside the front. The test joint's halves matched after the kerf, which was written on it correctly. Three drawings were looked at.
- 2,000 of those boxes against the builds from before sheets (2f54124) and before the notch (ee681d2). Without the newer options, the output was the same, byte for byte.
- 448 saves by the built program, with a system call made to fail once or from then on, or with the run killed at a move, a write or a removal. No old sheet was lost by a run that failed, and old and new never mixed. Without `--sheet`, a failure of the last sync exits with 3, though the new drawing is in place.
- Read-only files and folders, with root's right to override them dropped. Also names that aren't UTF-8 or are 255 bytes long, `..` after a link, a link called `.fingerbox-saving`, a folder that's already locked, closed outputs, and 217 sheets with a limit of 20 open files.
- The count of sheets for 1,000 everyday boxes, with more copies, a larger sheet, and the sheet's sides swapped. Also 100 copies of boxes with many dividers, of which the slowest took 13 seconds for 2,474 sheets.
- Not tried: a real network drive, USB stick, power cut or laser.

### For the owner to decide
None breaks a rule in the tickets or the notes, but each could hurt a user. `BOX` is as above.

8. **Copies can take more sheets together than apart.** `210x170x90 -t 3 -k 0.15 --lid lift --sheet 600x400` takes one sheet, but with `--copies 2` it takes three, where cutting the one sheet twice would do. `80x50x80 -t 3 -k 0.15 --lid closed` takes one such sheet for 6 copies, and three for 12. That kind of waste showed in 66 of the 1,000 boxes. NOTES.md only says that the count may not be the fewest. Should a batch never take more than its smaller batches would?
9. **The order of the sheet's sides changes the count, even though pieces may turn.** `190x160x100 -t 3 -k 0.15 --lid slide -c 3 -r 2` takes one sheet of `600x400`, but two of `400x600`. The two differed for 73 of the 1,000 boxes, and neither order always wins. For one box, a larger sheet took more: `290x150x130 -t 3 -k 0.15 --copies 4` takes four of `600x400`, and five of `610x410`.
10. **A sheet can replace another box's drawing.** Save a cube with `-o box-2.svg`. Then `BOX --sheet 140x140 -o box.svg` replaces it with its own sheet 2, and exits with 0. The user never typed that name, and can't know beforehand how many names will be taken. Should a file that isn't a sheet be refused, or at least named?
11. **Dropping `--sheet` leaves the old sheets with no warning.** Save `120x80x40 -t 3 -k 0.1 --sheet 140x140 -o t.svg`, and then correct the kerf with `BOX -o t.svg`. t-1.svg and t-2.svg still have the wrong kerf, and nothing calls them left over. This goes with case 2.
12. **Sheets can't be saved in a folder that can't be locked or listed, though a single drawing can.** With `flock` made to fail, as it may on a network drive, or in a hand-in folder of mode 333, `--sheet` exits with 3 and changes nothing. The message blames the first sheet, and doesn't say that the folder is the trouble. Try it once where the laser's files are kept.
