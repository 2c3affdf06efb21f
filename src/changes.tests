import ./units { Direction, Speed }

fn sign(at_m: Int, drop_m: Int, speed: Speed, direction: Direction = :increasing) -> Warning {
  Warning { direction, at_m, drop_m, speed }
}

expect between([], []) == Changes { install: [], change: [], remove: [] }

test "a drop's sign is changed, and one that's still right is left alone" {
  previous: Signs = [sign(10, 20, 60), sign(30, 40, 60), sign(50, 60, 60)]
  required: Signs = [sign(70, 60, 60, :decreasing), sign(25, 40, 20), sign(10, 20, 60)]
  expect between(previous, required) == Changes {
    install: [sign(70, 60, 60, :decreasing)],
    change: [Change { from: sign(30, 40, 60), to: sign(25, 40, 20) }],
    remove: [sign(50, 60, 60)],
  }
}

type Small = Int where 1 <= it <= 3
type Drawn = List<(Direction, Small, Small, Small)>

fn signs_of(drawn: Drawn) -> Signs {
  Map
    .of(drawn, ((way, at_m, drop_m, speed)) => ((way, drop_m), sign(at_m, drop_m, speed, way)))
    .values()
}

test "a crew that does each item once is left with the required signs" (
  before: Drawn,
  after: Drawn,
) {
  (previous, required) = (signs_of(before), signs_of(after))
  list = between(previous, required)
  var standing = Set.of(previous)
  for one in list.remove { expect standing.swap_remove(one) }
  for one in list.change {
    expect standing.swap_remove(one.from) and standing.add(one.to)
  }

  for one in list.install { expect standing.add(one) }

  expect standing == Set.of(required)
}
