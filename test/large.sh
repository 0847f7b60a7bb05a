#!/bin/sh
# Drapes long paths and large polygons over half a million triangles. The benchmark fails if the
# parts don't add up.
set -e
folder=$(mktemp -d)
trap 'rm -r "$folder"' EXIT
stet build bench/main.stet -o "$folder/bench"
"$folder/bench" 500
