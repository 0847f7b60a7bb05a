import drape { BadSpacing, StationRow, point }
import ./samples { along, hill, points, pyramid, strip, surface_of }

// Checks a column against figures such as "- 0.05 0", where a dash stands for none.
fn check_column(column: [F64?], figures: Str) {
  expected = figures.words().map(word => word.to_float())
  expect column.size == expected.size
  for i, found in column {
    if expected[i] is some(figure) {
      expect found is some(value) and value.is_near(figure, 1e-14)
    } else {
      expect found is none
    }
  }
}

fn check_table(rows: [StationRow], distances: Str, heights: Str, grades: Str) {
  expect rows.map(row => "{row.station.distance}").join(" ") == distances
  check_column(rows.map(row => row.station.height), heights)
  check_column(rows.map(row => row.grade), grades)
}

fn check_positions(rows: [StationRow], positions: Str) {
  expected = points(positions)
  expect rows.size == expected.size
  for i, row in rows {
    expect row.station.position.distance_to(expected[i]) <= 1e-14
  }
}

test "a table has a row at 0, at each multiple of the spacing, and once at the end" {
  path = along(hill)
  check_table(path.stations_every(25.0), "0 25 50 60", "0 1.25 5 5", "- 0.05 0.15 0")
  check_table(path.stations_every(20.0), "0 20 40 60", "0 0 5 5", "- 0 0.25 0")
  check_table(path.stations_every(each(100.0, F64.max_value())), "0 60", "0 5", "- {1.0 / 12.0}")
}

test "a grade is negative downhill" {
  rows = strip(hill).drape_path(points("60,5 0,5")).stations_every(25.0)
  check_table(rows, "0 25 50 60", "5 3.75 0 0", "- -0.05 -0.15 0")
}

test "the spacing runs on around a corner" {
  rows = strip("0,0 40,10").drape_path(points("0,0 12,0 12,10")).stations_every(8.0)
  check_table(rows, "0 8 16 22", "0 2 3 3", "- 0.25 0.125 0")
  check_positions(rows, "0,0 8,0 12,4 12,10")
}

test "a closed path has a row at each end" {
  rows = strip("0,0 40,10").drape_path(points("0,0 8,6 8,0 0,0")).stations_every(5.0)
  check_table(rows, "0 5 10 15 20 24", "0 1 2 2 1 0", "- 0.2 0.2 0 -0.2 -0.25")
  check_positions(rows, "0,0 4,3 8,6 8,1 4,0 0,0")
}

test "a bump between two rows doesn't show" {
  rows = along("0,0 10,0 11,0.5 12,0 30,0").stations_every(15.0)
  check_table(rows, "0 15 30", "0 0 0", "- 0 0")
}

test "a multiple is left out just if it's short of the end by a hair or less" {
  rows = along("0,0 0.9,0.45").stations_every(0.3)
  check_table(rows, "0 0.3 0.6 0.9", "0 0.15 0.3 0.45", "- 0.5 0.5 0.5")
  expect along("0,0 100.00000000005,0").stations_every(50.0).size == 3
  expect along("0,0 100.0000000002,0").stations_every(50.0).size == 4
}

test "at survey coordinates, the end is listed once, unless a multiple is really short of it" {
  ground = surface_of(["511900,4122900,0 512400,4122900,0 511900,4123400,0"])
  rows = ground.drape_path(points("512000,4123000 512000,4123040.1 512059.9,4123040.1"))
    .stations_every(20.0)
  expect rows.map(row => row.station.distance.round_to(6)) == [0.0, 20.0, 40.0, 60.0, 80.0, 100.0]
  expect rows[5].station.position == point(512059.9, 4123040.1)

  longer = ground.drape_path(points("512000,4123000 512000,4123040.1 512059.901,4123040.1"))
    .stations_every(20.0)
  expect longer[5..].map(row => row.station.distance.round_to(6)) == [100.0, 100.001]
}

test "a path has two rows however short it is" {
  rows = pyramid().drape_path(points("0,0 5e-324,0")).stations_every(each(5e-324, 1.0))
  expect rows.map(row => row.station.position) == [point(0.0, 0.0), point(5e-324, 0.0)]
}

test "a row in a gap has no height, and no grade leads to it or from it" {
  rows = along("0,0 8,4 | 16,20 24,22").stations_every(4.0)
  check_table(rows, "0 4 8 12 16 20 24", "0 2 4 - 20 21 22", "- 0.5 0.5 - - 0.25 0.25")
  check_positions(rows, "0,5 4,5 8,5 12,5 16,5 20,5 24,5")
  check_table(
    pyramid().drape_path(points("10,0 13,4")).stations_every(3.0),
    "0 3 5",
    "- - -",
    "- - -",
  )
}

test "no grade is measured across a gap that falls between two rows" {
  rows = along("0,0 8,4 | 16,20 24,22").stations_every(8.0)
  check_table(rows, "0 8 16 24", "0 4 20 22", "- 0.5 - 0.25")
  rows_apart = along("0,0 2,1 | 3,7 19,11").stations_every(7.0)
  check_table(rows_apart, "0 7 14 19", "0 8 9.75 11", "- - 0.25 0.25")
}

test "nor across a crack too thin to show in the distances, wherever the rows fall" {
  path = along("-100,0 0,1 | 1e-20,5 100,7")
  check_table(path.stations_every(100.0), "0 100 200", "0 1 7", "- 0.01 -")
  check_table(path.stations_every(75.0), "0 75 150 200", "0 0.75 6 7", "- 0.01 - 0.02")
}

test "a spacing that isn't finite and over 0, or makes too many rows, is refused" {
  spacing = each(0.0, -1.0, 0.000001, 0.000006, 5e-324, F64.infinity(), F64.nan())
  expect along(hill).stations_every(spacing) fails BadSpacing { .. }
  expect along("0,0 9999999.5,0").stations_every(1.0) fails BadSpacing { .. }
}

test "a refusal names the spacing" {
  message = ("{along(hill).stations_every(-1.0).size}") catch e { "{e}" }
  expect message
    == "a spacing has to be finite and over 0, and make at most ten million rows, unlike -1"
}

test "rows that are just over a hair apart on high ground have the ground's grade" {
  ground = strip(each("4e6,800 4000200,810", "4e6,805 4000100,805 4000200,810"))
  rows = ground.drape_path(points("4e6,5 4000100.0000041,5")).stations_every(20.0)
  expect rows.size == 7 and rows[6].grade == 0.05
}

test "a step counts in a grade though it's too thin to show in the distances" {
  rows = along("-100,0 0,0 1e-20,5 100,5").stations_every(100.0)
  check_table(rows, "0 100 200", "0 0 5", "- 0 0.05")
}
