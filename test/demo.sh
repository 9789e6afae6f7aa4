#!/bin/sh
# Runs the built demo, and checks its report, the size of what it records, and its captions' bands.
set -e
work=$(mktemp -d)
trap 'rm -rf "$work"' EXIT
stet build demo/main.stet -o "$work/demo"
cd "$work"
./demo > report
cat report

grep -qx 'picture 60: lamps wide and bell, sound 70 ms late' report

# The pulpit is in the inset, which is cued at 180, and on air from 215 until 275.
grep -qx 'picture 205: lamps bell, sound 71 ms late' report
grep -qx 'picture 215: lamps pulpit and bell, sound 68 ms late' report
grep -qx 'picture 275: lamps wide, sound 70 ms late' report

grep -qx 'wide: 0 dropped, 0 repeated' report
grep -qx 'pulpit: 2 dropped, 0 repeated' report
grep -qx 'bell: 0 dropped, 2 repeated' report

header=$(head -n 1 tmp/rehearsal.y4m | wc -c)
test "$(wc -c < tmp/rehearsal.y4m)" -eq $((header + 300 * (6 + 3 * 320 * 136)))
test "$(wc -c < tmp/rehearsal.wav)" -eq $((44 + 2 * 12 * 48000))

# Prints the brightness at the program's left edge, in row 105 of a picture. Navy's is 22.
band_brightness() {
  od -An -tu1 -N1 -j $((header + $1 * (6 + 3 * 320 * 136) + 6 + 105 * 320 + 160)) tmp/rehearsal.y4m
}

# The first caption's band is see-through, and the preacher's is solid.
test "$(band_brightness 40)" -gt 22
test "$(band_brightness 170)" -eq 22
