test "a sign serves a warning if it's for the same drop, no faster and no closer" {
  (direction, opposite, way) = each(
    (Direction.increasing, Direction.decreasing, 1),
    (Direction.decreasing, Direction.increasing, -1),
  )

  needed = Warning { direction, at_m: 5000 - 1700 * way, drop_m: 5000, speed: 60 }
  for (sign, is_enough) in [
    (needed, true),
    (Warning { ..needed, speed: 59 }, true),
    (Warning { ..needed, at_m: needed.at_m - way }, true),
    (Warning { ..needed, speed: 61, at_m: needed.at_m - way }, false),
    (Warning { ..needed, speed: 59, at_m: needed.at_m + way }, false),
    (Warning { ..needed, drop_m: 5000 - way }, false),
    (Warning { ..needed, direction: opposite }, false),
  ] {
    expect unserved([needed], [sign]).is_empty() == is_enough
  }

  expect unserved([needed], []) == [needed] and unserved([], [needed]).is_empty()
}
