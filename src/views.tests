test "a portrait shows each limb at its socket" {
  expect portrait(Body { limbs: [:sail, :whip, :hook, :comb, :eye, :hook] }).lines() == [
    "                    crown: sail-fin",
    "                      .-+-.",
    "     left: whip-fin -( o - )- right: hook-claw",
    "   chest: comb-claw -(     )- back: eye-stalk",
    "                      '-+-'",
    "                    tail: hook-claw",
    "You can swim, grip, lift, see.",
  ]
}

test "a body that's taken moves from the beach to the square" {
  var village = Village(0, "mossy")
  village.arrive("ann")
  village.wear("ann", 2)
  expect beach(village).lines()[2..7].map(line => line[..1]) == ["1", "3", "4", "5", "6"]
  expect square(village).lines()[1..7].map(line => line.cut(' ').0)
    == ["oolo", "mott", "brill", "zeb", "ixie", "*ann"]
}
