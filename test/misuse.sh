#!/bin/sh
# Fails if a caller can make a path from some of another's parts, whose stations would be wrong.
set -e
mkdir -p tmp
program=tmp/misuse.stet
trap 'rm "$program"' EXIT

# Checks a caller of the package, in which `trail` has six parts, and then the given lines run.
check() {
  cat > "$program" <<END
import drape { DrapedPath, Surface, point, point3 }

fn main() {
  heights = [(0.0, 0.0), (20.0, 0.0), (40.0, 5.0), (60.0, 5.0)]
  vertices = heights.flat_map(((x, z)) => [point3(x, 0.0, z), point3(x, 10.0, z)])
  strip = Surface(vertices, List.filled_by(vertices.size - 2, i => [i, i + 1, i + 2]))
  trail: DrapedPath = strip.drape_path([point(0.0, 5.0), point(60.0, 5.0)])
  $1
  Console.print("{path.stations_every(10.0).size}")
}
END
  stet check "$program" 2>&1
}

refuse() {
  if report=$(check "$1") || ! echo "$report" | grep -q 'error: private-field'; then
    echo "this should be refused, since the parts are readonly: $1"
    echo "$report"
    exit 1
  fi
}

check 'path = trail; Console.print("{path.parts[2..4].size} {path == trail}")'
refuse 'path = DrapedPath { parts: copy trail.parts[2..4] }'
refuse 'path = DrapedPath { parts: trail.parts[..2] + trail.parts[4..] }'
refuse 'path = DrapedPath { ..trail, parts: trail.parts.reversed() }'
refuse 'var path = copy trail; path.parts.remove_range(0, 2)'
refuse 'var path = copy trail; path.parts.swap(0, 5)'
