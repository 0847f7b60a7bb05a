#!/bin/sh
# Fails if a road makes a plot over patchy ground slow.
exec sh bench/run.sh roads
