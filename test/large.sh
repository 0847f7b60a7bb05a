#!/bin/sh
# Drapes long paths and large polygons over half a million triangles. The benchmark fails if the
# parts don't add up.
exec sh bench/run.sh main 500
