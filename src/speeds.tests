fn stretch(from_m: Int, to_m: Int, speed: Speed) -> Stretch { Stretch { from_m, to_m, speed } }

const main_line = Stretch { from_m: 0, to_m: 100, speed: 160 }

expect profile(main_line, []) == [main_line]

test "the lower limit governs where two overlap, and the other resumes after it" {
  expect profile(main_line, [stretch(30, 40, 20), stretch(10, 60, 80)]) == [
    stretch(0, 10, 160),
    stretch(10, 30, 80),
    stretch(30, 40, 20),
    stretch(40, 60, 80),
    stretch(60, 100, 160),
  ]
}

test "limits of one speed that touch, repeat or hide another make one stretch" {
  limits = [stretch(0, 50, 40), stretch(50, 100, 40), stretch(0, 50, 40), stretch(20, 70, 60)]
  expect profile(main_line, limits) == [stretch(0, 100, 40)]
}

type Small = Int where 1 <= it <= 12

test "a profile agrees with painting each meter" (drawn: List<(Small, Small, Small)>) {
  var painted = List.filled(24, 10), limits = List<Stretch>()
  for (from_m, length, speed) in drawn {
    limits.push(stretch(from_m, from_m + length, speed))
    for meter in from_m..from_m + length { painted[meter] = min(painted[meter], speed) }
  }

  found = profile(stretch(3, 20, 10), limits)
  expect found.flat_map(part => List.filled(part.to_m - part.from_m, Int(part.speed)))
    == painted[3..20]
}
