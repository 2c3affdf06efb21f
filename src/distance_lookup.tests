type Small = Int where 1 <= it <= 9

test "a distance is the shortest of the rows that will do, in a table of any shape or order" (
  drawn: List<(Small, Small, Small)>,
) {
  var rows = drawn.map(((to, more, distance_m)) => {
    Braking { from_speed: to + more, to_speed: to, distance_m }
  })

  rows.push(Braking { from_speed: 13, to_speed: 0, distance_m: longest_distance })
  table = DistanceLookup(rows, 12, List.filled_by(11, below => below + 1))
  for from in 1..=12 {
    for to in 1..from {
      enough = rows.filter(row => row.from_speed >= from and row.to_speed <= to)
      expect table.distance(from, to) == enough.map(row => row.distance_m).min()
    }
  }
}
