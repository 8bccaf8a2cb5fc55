#!/bin/sh
# Checks that notes get through in time beside other importers, in an optimized build.
set -e
work=$(mktemp -d)
trap 'rm -rf "$work"' EXIT

stet build bench/notes.stet -o "$work/notes"
"$work/notes"
