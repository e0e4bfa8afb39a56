#!/bin/sh
# Runs the built program's check command on the example models.
set -eu
cp "$(dirname "$0")"/../examples/*.txt .

"$PROGRAM" check credit.txt > out
grep -q '^credit.txt: accepted' out

code=0
"$PROGRAM" check unfair.txt > out || code=$?
test "$code" = 1
grep -qF 'unfair.txt: refused: tree 1, split 1, feature 0 (income)' out
