// How a tide ends, as its guests meet it.
import ./chores { Board }
import ./helpers { ashore, do_a_chore, enter, idle }
import ./play
import ./views

test "at high water, whoever spent a fin is stranded" {
  var village = ashore(["ann", "bob"])
  _ = do_a_chore(edit village)
  expect enter(edit village, "ann", "home") fails :unable(:swim)
  for water in 2..16 {
    told = enter(edit village, "bob", "watch")
    expect told.text("ann").contains("FIND TWO FINS!") == (water >= 13)
    expect not told.text("bob").contains("FIND TWO FINS!") and not told.text("dan").contains("FIND")
  }

  expect enter(edit village, "bob", "watch").lines("dan")[2..9] == [
    "=== Tide 1 is over ===",
    "The sea pours into the square!",
    "  ann can't swim, is STRANDED, and loses 3 pearls.",
    "  bob swam home with 0 pearls.",
    "Chores left undone: 6. Pearls brought home: 0. The best here is 0.",
    "The next tide has 1 great chore for a group.",
    "The water drops, the bodies wash up on the beach, and new chores are posted.",
  ]
  expect enter(edit village, "ann", "me") fails :no_body
  expect village.water == 0 and village.board.unpaid() == 19

  // The body is as ann left it, but the pearls are gone.
  _ = enter(edit village, "dan", "wear 1")
  expect not village.can("dan", :swim) and village.pearls(1) == 0
}

test "a trade on the last exchange decides who is stranded" {
  var village = ashore(["ann", "bob", "cat"])
  idle(edit village, 14)
  _ = enter(edit village, "ann", "offer bob crown")
  warned = enter(edit village, "bob", "accept 1")
  expect warned.guests().filter(name => warned.text(name).ends_with("FIND TWO FINS!\n")) == ["ann"]

  _ = enter(edit village, "ann", "offer cat crown")
  told = enter(edit village, "cat", "accept 2")
  for name in ["ann", "bob", "cat"] {
    [trade, report, beach] = told.messages(name) else panic("{name} isn't sent three messages")
    expect trade.starts_with("ann speaks to cat:") and trade.ends_with("] 0 exchanges left")
    expect report.lines()[2..5] == [
      "  ann swam home with 0 pearls.",
      "  bob swam home with 0 pearls.",
      "  cat can't swim, is STRANDED, and loses 0 pearls.",
    ]
    expect beach == views.beach(village)
  }
}

test "the tide turns early once everyone is home, and waits for a body that was abandoned" {
  var village = ashore(["ann", "bob"])
  _ = do_a_chore(edit village)
  _ = enter(edit village, "ann", "ask mott back")
  _ = play.depart(edit village, "ann")
  expect enter(edit village, "bob", "home").text("dan") == "bob swims home with 0 pearls.\n"
  expect enter(edit village, "dan", "wear 2") fails :body_taken
  expect enter(edit village, "dan", "look")
    .text("dan")
    .contains("Body 1 was left in the village, with 3 pearls.")

  _ = enter(edit village, "dan", "wear 1")
  expect enter(edit village, "dan", "home").lines("bob")[..6] == [
    "dan swims home with 3 pearls.",
    "=== Tide 1 is over ===",
    "Everyone is back in the boat.",
    "  dan swam home with 3 pearls.",
    "  bob swam home with 0 pearls.",
    "Chores left undone: 6. Pearls brought home: 3. That's this village's best yet.",
  ]
}

test "each tide has new chores, and shows everyone the beach" {
  var village = ashore(["ann", "bob"])
  var boards: List<Board> = [village.board]
  _ = enter(edit village, "bob", "home")
  for _ in 0..3 {
    told = enter(edit village, "ann", "home")
    for name in ["ann", "bob", "dan"] {
      expect told.text(name).ends_with("\n{views.beach(village)}\n")
    }

    expect not boards.has(village.board)
    boards.push(village.board)
    _ = enter(edit village, "ann", "wear 1")
  }
}

test "the village's best haul outlasts smaller ones, and its guests" {
  var village = ashore(["ann", "bob"])
  _ = do_a_chore(edit village)
  _ = enter(edit village, "ann", "ask mott back")
  for name in ["ann", "bob"] { _ = enter(edit village, name, "home") }
  for name in ["ann", "bob", "dan"] { _ = play.depart(edit village, name) }
  _ = play.arrive(edit village, "dan")
  for tide in 2..=3 {
    _ = enter(edit village, "dan", "wear 3")
    ending = enter(edit village, "dan", "home").text("dan")
    expect ending.contains("=== Tide {tide} is over ===")
    expect ending.contains("Pearls brought home: 0. The best here is 3.")
  }
}

test "an empty body doesn't swim" {
  var village = ashore(["ann", "bob"])
  _ = play.depart(edit village, "ann")
  for _ in 1..16 { _ = enter(edit village, "bob", "watch") }
  expect enter(edit village, "bob", "watch").text("bob").contains("Body 1 lies empty")
}
