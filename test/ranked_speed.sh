#!/bin/sh
# Checks the ranked search's times. A .stet script isn't optimized, and is six times slower.
set -e
work=$(mktemp -d)
trap 'rm -rf "$work"' EXIT

stet build bench/ranked.stet -o "$work/ranked"
"$work/ranked"
