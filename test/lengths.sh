#!/bin/sh
# Fails if a length is off by over a hair, on paths of up to a million points.
exec sh bench/run.sh lengths
