#!/bin/sh
# Tests the output and exit codes of the built program, $PROGRAM. It runs in an empty folder.
set -eu

# Runs a command, saves what it prints in the files out and err, and checks its exit code.
expect_exit() {
  expected_code=$1
  shift
  code=0
  "$@" > out 2> err || code=$?
  if [ "$code" != "$expected_code" ]; then
    echo "$*: expected exit code $expected_code, but got $code: $(cat err)"
    exit 1
  fi
}

expect_text() {
  grep -qF -- "$2" "$1" || { echo "expected '$2' in $1, but got: $(cat "$1")"; exit 1; }
}

expect_exit 0 "$PROGRAM" 120x80x40 -t 3 -k 0.15
mv out printed.svg
expect_exit 0 "$PROGRAM" 120x80x40 -t 3 -k 0.15 -o saved.svg
cmp printed.svg saved.svg
expect_text saved.svg '<g id="floor">'

expect_exit 1 "$PROGRAM" 120x80x4 -t 3 -k 0.15
expect_text err 'the height has to be at least 9 mm'

# Sheets can go outside the working folder, and replace private files with private ones.
mkdir bench sheets
expect_exit 0 "$PROGRAM" 120x80x40 -t 3 -k 0.15 --sheet 600x400
mv out earlier.svg
cp earlier.svg sheets/box-1.svg
chmod 600 sheets/box-1.svg
mkdir sheets/box-2.svg
cd bench
expect_exit 3 "$PROGRAM" 300x200x100 -t 3 -k 0.15 -l closed --sheet 600x400 -o ../sheets/box.svg
expect_text err ../sheets/box-2.svg
cmp ../earlier.svg ../sheets/box-1.svg
mv ../sheets/box-2.svg ../sheets/box-3.svg
sed 's/sheet 1 of 1/sheet 4 of 4/' ../earlier.svg > ../sheets/box-4.svg
mkfifo ../sheets/box-5.svg
expect_exit 0 timeout 20 \
  "$PROGRAM" 300x200x100 -t 3 -k 0.15 -l closed --sheet 600x400 -o ../sheets/box.svg
[ "$(tail -n 1 err)" = 'Left over from before: ../sheets/box-4.svg' ]
expect_text ../sheets/box-1.svg ', sheet 1 of 2</title>'
[ "$(ls -A ../sheets | tr '\n' ' ')" = 'box-1.svg box-2.svg box-3.svg box-4.svg box-5.svg ' ]
[ "$(ls -l ../sheets/box-1.svg | cut -c 1-10)" = -rw------- ]
cd ..

# A named pipe is in the way, and isn't waited for.
mkfifo pipe-1.svg
expect_exit 3 timeout 20 "$PROGRAM" 120x80x40 -t 3 -k 0.15 --sheet 600x400 -o pipe.svg
expect_text err "pipe-1.svg isn't an earlier sheet"

expect_exit 0 "$PROGRAM" --help
expect_text out usage
