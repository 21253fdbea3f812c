// A village where ann wears body 1 and bob wears body 2.
fn visited(seed: Int = 0) -> Village {
  var village = Village(seed, "mossy")
  village.arrive("ann")
  village.arrive("bob")
  village.wear("ann", 1)
  village.wear("bob", 2)
  village
}

test "a village depends on its seed and its name" {
  expect Village(1, "mossy").crowd == Village(1, "mossy").crowd
  expect Village(1, "mossy").crowd != Village(2, "mossy").crowd
  expect Village(1, "mossy").crowd != Village(1, "sandy").crowd
}

test "the boat holds twelve, and none of them can pass for a local" {
  var village = Village(0, "mossy")
  expect village.arrive("mott") fails :name_taken
  for i in 0..12 { village.arrive("v{i}") }
  expect village.arrive("late") fails :village_full
}

test "a body has one wearer, and is left as it was for the next" {
  var village = visited()
  village.arrive("cat")
  expect village.wear("ann", 3) fails :has_body
  expect village.wear("cat", 1) fails :body_taken
  expect village.rearrange("cat", :left, :tail) fails :no_body

  village.rearrange("ann", :left, :tail)
  body = village.body("ann")
  village.depart("ann")
  village.wear("cat", 1)
  expect village.body("cat") == body
}
