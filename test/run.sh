#!/bin/sh
# Runs the built program, $PROGRAM, on real files.
set -eu

cat > monday.mbox <<'MAIL'
From ship@example.org Thu Jan  7 06:00:00 2027
Subject: Cast 7 part 1 of 2

# lines=2 crc32=26959186
5,20,35
10,19,35
MAIL

"$PROGRAM" read cruise monday.mbox > out
echo 'cast 7: held: missing part 2 of 2' | diff - out
