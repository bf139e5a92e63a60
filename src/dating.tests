import ./years { Year }

// Unit 3 lies on 1 and 2, which are side by side on 0.
fn limits_in_diamond(dates: [(Size, Year)]) -> List<Size?> {
  finds = dates.map(((unit, earliest)) => Find { unit, object: "sherd", earliest })
  limiting_finds(Order { below: [[], [0], [0], [1, 2]] }, finds)
}

test "a date is carried up, but not down or sideways" {
  expect limits_in_diamond([]) == [none, none, none, none]
  expect limits_in_diamond([(0, -300)]) == [0, 0, 0, 0]
  expect limits_in_diamond([(1, 43)]) == [none, 0, none, 0]
}

test "the latest find wins, so an old one in a late deposit changes nothing" {
  expect limits_in_diamond([(3, -50), (1, 900), (2, 1200), (2, 43)]) == [none, 1, 2, 2]
}

test "a tie goes to the deposit's own find, and then to the first listed" {
  expect limits_in_diamond([(0, 43), (1, 43), (1, 43)])[..3] == [0, 1, 0]
}

test "a tie between two older deposits goes to the one that's linked first" {
  expect limits_in_diamond([(2, 43), (1, 43)]) == [none, 1, 0, 1]
}
