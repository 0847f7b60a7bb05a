#!/bin/sh
# Fails if a road makes a plot over patchy ground slow.
set -e
folder=$(mktemp -d)
trap 'rm -r "$folder"' EXIT
stet build bench/roads.stet -o "$folder/roads"
"$folder/roads"
