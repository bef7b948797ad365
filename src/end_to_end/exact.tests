// Whole drawings, byte for byte. The other tests check the rules, and this notices a change that
// they'd allow, such as which of two equally good layouts is used.
import codec
import sha256
import server/scenarios
import ./tool { run }

test "a command gives the same drawing as it always has" with scenarios {
  // Each has a line of standard error, and the start of the drawing's SHA-256.
  (command, line, digest) = each(
    (
      "30x60x30 -t 3 -k 0.2 --finger 30 --copies 2 --sheet 150x180",
      "Sheet 1: A, A, B, B, C, C, D, D, E, E, test joint",
      "4b1d412764376d2e",
    ),
    (
      "30x20x15 -t 3 -k 0.2 --finger 30 --lid closed --copies 2",
      "Outside: 36 x 26 x 21 mm",
      "287a08b6e5bfcbc4",
    ),
    ("66x30x40 -t 3 -k 0.2 --finger 30 --notch 24x34", "Notch: 24 x 34 mm", "e7987b18a9f6cdb6"),
    (
      "300x200x90 -t 3 -k 0.15 --test-only --copies 9 --sheet 36.45x39.75",
      "Sheets: 1 of 36.45 x 39.75 mm.",
      "395d64665f249864",
    ),
  )

  result = run(command)
  expect result.stderr.contains(line)
  expect codec.hex(sha256.sha256(result.stdout)[..8]) == digest
}
