#!/bin/sh
# Fails if a window, a threshold or staking out takes more than seconds on a million pieces.
exec sh bench/run.sh trail
