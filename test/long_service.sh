#!/bin/sh
# Runs an hour's service, and then the widest, tallest and smallest pictures. The benchmark fails
# if the drops and repeats don't match the cameras' clocks.
set -e
work=$(mktemp -d)
trap 'rm -rf "$work"' EXIT
stet build bench/main.stet -o "$work/bench"
"$work/bench" 160 120 4 90000
"$work/bench" 65535 120 2 30
"$work/bench" 160 65535 2 30
"$work/bench" 1 1 100 9000

# The same with an inset on air.
"$work/bench" 160 120 4 90000 third
"$work/bench" 65535 120 2 30 half
"$work/bench" 160 65535 2 30 quarter
"$work/bench" 3 3 100 9000 third

# The same with a solid band.
"$work/bench" 160 120 4 90000 solid
"$work/bench" 65535 120 2 30 half solid
"$work/bench" 160 65535 2 30 solid
