#!/bin/sh
# Tests the files and exit codes of the built program, $PROGRAM. It runs in an empty folder.
set -eu

"$PROGRAM" good night earth > out
grep -q '^GOOD NIGHT EARTH$' out
"$PROGRAM" good night earth -o elsewhere/deep > out
for name in 1-face 2-sky 3-probe 4-stand; do cmp "box/$name.svg" "elsewhere/deep/$name.svg"; done

# About as long a message as a command line can hold.
code=0
"$PROGRAM" -o long "$(yes bye | head -n 30000)" 2> err || code=$?
[ "$code" = 1 ]
grep -q "doesn't fit" err
[ ! -e long ]

# A byte that isn't UTF-8 has no Unicode number.
code=0
"$PROGRAM" "$(printf 'caf\351')" 2> err || code=$?
[ "$code" = 1 ]
grep -qF 'no letter for "\x{e9}". Use' err
