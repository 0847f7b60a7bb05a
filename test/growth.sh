#!/bin/sh
# Fails if an awkward polygon's time grows much faster than its size.
exec sh bench/run.sh growth
