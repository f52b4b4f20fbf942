#!/bin/sh
set -eu

printf 'a\nb\n' > photos
"$PROGRAM" --photos photos --file '{}.jpg' --file '{}.txt' > files
printf 'a.jpg\na.txt\nb.jpg\nb.txt\n' | diff - files
