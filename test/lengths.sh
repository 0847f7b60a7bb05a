#!/bin/sh
# Fails if a length is off by over a hair, on paths of up to a million points.
set -e
folder=$(mktemp -d)
trap 'rm -r "$folder"' EXIT
stet build bench/lengths.stet -o "$folder/lengths"
"$folder/lengths"
