const main_line = Stretch { from_m: 0, to_m: 20_000, speed: 160 }

// Flags signs at these posts, each for a drop of its own.
fn flag_posts(posts: [Int]) -> Flags {
  signs = List.filled_by(posts.size, i => Warning {
    direction: :increasing,
    at_m: posts[i],
    drop_m: 9000 + i,
    speed: 60,
  })

  flag(signs, main_line, 200)
}

fn crowded(posts: [Int]) -> List<Int> { flag_posts(posts).crowded.map(sign => sign.at_m) }

expect crowded([]).is_empty() and crowded([1000, 1200]).is_empty()
expect crowded([1000, 1199]) == [1000, 1199]
expect crowded([1000, 1000]) == [1000, 1000]
expect crowded([1150, 5000, 1300, 1000]) == [1150, 1300, 1000]
expect flag_posts([-1, 0, 20_000, 20_001]).off_track.map(sign => sign.at_m) == [-1, 20_001]

fn out_of_order(posts: [Int]) -> List<Int>? {
  flag_posts(posts).out_of_order.map(signs => signs.map(sign => sign.at_m))
}

expect out_of_order([]) == some([]) and out_of_order([1000, 1000, 1001]) == some([])
expect out_of_order([1001, 1000]) == some([1001, 1000])
expect out_of_order([500, 3000, 4000, 1000, 5000]) == some([3000, 4000, 1000])

test "signs that face opposite ways aren't out of order" {
  sign = Warning { direction: :increasing, at_m: 1000, drop_m: 2000, speed: 60 }
  facing = Warning { direction: :decreasing, at_m: 1500, drop_m: 1200, speed: 60 }
  expect flag([sign, facing], main_line, 200).out_of_order == some([])
}

test "signs that face opposite ways don't crowd each other" {
  sign = Warning { direction: :increasing, at_m: 1000, drop_m: 2000, speed: 60 }
  facing = Warning { ..sign, direction: :decreasing, drop_m: 0 }
  expect flag([sign, facing], main_line, 200).crowded.is_empty()
}
