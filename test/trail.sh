#!/bin/sh
# Fails if a window, a threshold or staking out takes more than seconds on a million pieces.
set -e
folder=$(mktemp -d)
trap 'rm -r "$folder"' EXIT
stet build bench/trail.stet -o "$folder/trail"
"$folder/trail"
