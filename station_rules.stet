// The words that the claims about stations use.

part of drape

// No part ends at a smaller distance than it starts at. This is only tested, and the claims that
// name it take it as given.
spec fn go_forward(parts: [Part]) -> Bool {
  every part in parts { part.start_distance() <= part.end_distance() }
}

// Each of a path's parts starts where the one before it ended, so that puts them all in order.
proof fn parts_are_in_order(path: DrapedPath) {
  claim if go_forward(path.parts) {
    every j in 0..path.parts.size {
      every i in 0..j {
        path.parts[i].end_distance() <= path.parts[j].start_distance()
      }
    }
  }
}

spec fn Part.spans(self, distance: F64) -> Bool { @start_distance() <= distance <= @end_distance() }

// Ten million rows have the multiples from 0 to 9,999,998, and then the end.
spec fn is_good_spacing(spacing: F64, length: F64, hair: F64) -> Bool {
  0.0 < spacing < F64.infinity() and is_left_out(9_999_999.0 * spacing, length, hair)
}

// A multiple is past the end, or short of it by a hair or less.
spec fn is_left_out(multiple: F64, length: F64, hair: F64) -> Bool { length - multiple <= hair }

// The distances are 0, the other multiples up to the first that's left out, and then the end.
spec fn are_paced(distances: [F64], spacing: F64, length: F64, hair: F64) -> Bool {
  last = distances.size - 1
  1 <= last < 10_000_000
    and identical(distances[0], 0.0)
    and identical(distances[last], length)
    and is_left_out(F64(last) * spacing, length, hair)
    and every i in 1..last {
      identical(distances[i], F64(i) * spacing) and not is_left_out(distances[i], length, hair)
    }
}

// No gap lies even partly between two distances.
spec fn is_clear(parts: [Part], from: F64, to: F64) -> Bool {
  every part in parts {
    part is :piece(_) or part.end_distance() <= from or to <= part.start_distance()
  }
}
