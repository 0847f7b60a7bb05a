#!/bin/sh
# Fails if an awkward polygon's time grows much faster than its size.
set -e
folder=$(mktemp -d)
trap 'rm -r "$folder"' EXIT
stet build bench/growth.stet -o "$folder/growth"
"$folder/growth"
