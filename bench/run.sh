#!/bin/sh
# Builds one of the programs here, optimized, and runs it. From the project's top:
#   sh bench/run.sh NAME [ARGUMENTS]
set -e
name=$1
shift
folder=$(mktemp -d)
trap 'rm -r "$folder"' EXIT
stet build "bench/$name.stet" -o "$folder/$name"
"$folder/$name" "$@"
