import ./names { Name }

test "a portrait shows each limb at its socket" {
  expect portrait(Body { limbs: [:sail, :whip, :hook, :comb, :eye, :hook] }).lines() == [
    "                    crown: sail-fin",
    "                      .-+-.",
    "     left: whip-fin -( o - )- right: hook-claw",
    "   chest: comb-claw -(     )- back: eye-stalk",
    "                      '-+-'",
    "                    tail: hook-claw",
    "You can swim, grip, lift, see.",
  ]
}

expect portrait(Body { limbs: [:sail; 6] }).contains("( - - )")

test "each column of limbs is headed by its socket" {
  expect beach(Village(0, "mossy")).lines()[1..3] == [
    "   CROWN       LEFT       RIGHT       CHEST       BACK        TAIL",
    "1  whip-fin    sail-fin   glow-stalk  eye-stalk   hook-claw   hook-claw",
  ]
}

test "a seventh guest is told that no body is free" {
  var village = Village(0, "mossy")
  for number in 1..=6 {
    village.arrive("v{number}")
    village.wear("v{number}", number)
  }

  expect beach(village) == "No body is free just now.\nTide [................] 16 exchanges left"
}

test "the board says what each chore pays, and what its helper needs" {
  expect chore_list(Village(0, "mossy").board).lines().chunks(3).map(three => three[2].trim()) == [
    "2 pearls; the helper needs two stalks",
    "2 pearls; the helper needs two stalks",
    "3 pearls; the helper needs a claw",
    "3 pearls; the helper needs two claws",
    "4 pearls; the helper needs two fins",
    "5 pearls; the helper needs a claw",
  ]
}

test "a body that's taken moves from the beach to the square" {
  var village = Village(0, "mossy")
  village.arrive("ann")
  village.wear("ann", 2)
  expect beach(village).lines()[2..7].map(line => line[..1]) == ["1", "3", "4", "5", "6"]
  expect square(village).lines()[1..7].map(line => line.cut(' ').0)
    == ["oolo", "mott", "brill", "zeb", "ixie", "*ann"]
}

test "a tide is only called perfect if every chore is done and everyone is home" {
  ann = Fate { number: 1, wearer: "ann", pearls: 19, is_home: true }
  (wearer, is_home, chores_left, is_perfect) = each<(Name?, Bool, Int, Bool)>(
    ("bob", true, 0, true),
    ("bob", true, 1, false),
    ("bob", false, 0, false),
    (none, false, 0, false),
  )
  fates: List<Fate> = [ann, Fate { number: 2, wearer, pearls: 0, is_home }]
  report = Report { tide: 1, was_high: true, chores_left, fates, previous_best: 0 }
  expect reckoning(report).contains("A PERFECT TIDE!") == is_perfect
}

test "a reckoning counts the pearls that got home, and equalling the best isn't beating it" {
  fates: List<Fate> = [
    Fate { number: 1, wearer: "ann", pearls: 5, is_home: true },
    Fate { number: 3, wearer: none, pearls: 4, is_home: false },
    Fate { number: 4, wearer: "bob", pearls: 3, is_home: false },
    Fate { number: 6, wearer: "cat", pearls: 2, is_home: true },
  ]
  (previous_best, record) = each(
    (6, "That's this village's best yet."),
    (7, "The best here is 7."),
    (8, "The best here is 8."),
  )
  expect reckoning(Report { tide: 3, was_high: true, chores_left: 2, fates, previous_best }).lines()
    == [
      "=== Tide 3 is over ===",
      "The sea pours into the square!",
      "  ann swam home with 5 pearls.",
      "  Body 3 lies empty, and the sea takes 4 pearls.",
      "  bob can't swim, is STRANDED, and loses 3 pearls.",
      "  cat swam home with 2 pearls.",
      "Chores left undone: 2. Pearls brought home: 7. {record}",
      "The water drops, the bodies wash up on the beach, and new chores are posted.",
    ]
}

test "a reckoning says how many great chores come next, which is from one to five" {
  (had, chores_left, is_home, next) = each<(tide.GreatCount, Int, Bool, Str)>(
    (1, 0, true, "2 great chores"),
    (4, 0, true, "5 great chores"),
    (5, 0, true, "5 great chores"),
    (5, 1, true, "4 great chores"),
    (3, 0, false, "2 great chores"),
    (2, 1, true, "1 great chore"),
    (1, 1, true, "1 great chore"),
  )
  fates: List<Fate> = [Fate { number: 1, wearer: "ann", pearls: 0, is_home }]
  report = Report {
    tide: 1,
    was_high: true,
    chores_left,
    fates,
    previous_best: 0,
    great_chores: had,
  }

  expect reckoning(report).lines().has("The next tide has {next} for a group.")
}
