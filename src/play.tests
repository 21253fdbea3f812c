import ./chores { Board }
import ./crowd { Local }
import ./helpers { Told, ashore, attempt, enter }

test "a request is seen by those with a stalk, and only heard from the boat" {
  var village = ashore(["ann", "bob"])
  told = enter(edit village, "ann", "ask mott back left")
  shown = [
    "  given     left sail-fin, back hook-claw",
    "  returned  left eye-stalk, back hook-claw",
    "mott hurries off to toast the bells.",
    "  (deed: fire, thing: song)\n",
  ].join("\n")
  loss = "You can no longer swim: that takes two fins.\n"
  gauge = "Tide [~...............] 15 exchanges left\n"
  expect told.text("ann") == "You speak to mott:\n{shown}{loss}{gauge}"
  expect told.text("bob") == "ann speaks to mott:\n{shown}{gauge}"
  expect told.text("dan") == "{unseen}\n{gauge}"
  expect enter(edit village, "bob", "notes").text("bob")
    == "left sail-fin, back hook-claw\n  = deed: fire, thing: song\n"
  expect enter(edit village, "dan", "notes").text("dan").starts_with("You haven't seen")
}

test "a local that can't do the deed is said to fail at it" {
  var village = ashore(["ann", "bob"])
  for line in ["move right back", "move left tail"] { _ = enter(edit village, "ann", line) }
  told = enter(edit village, "ann", "ask brill back left")
  for name in ["ann", "bob"] {
    expect told.lines(name)[3..6] == [
      "brill tries to wrap the lamps,",
      "  (deed: kelp, thing: fire)",
      "but can't swim: that takes two fins.",
    ]
    expect not told.text(name).contains("hurries off")
  }
}

test "small talk gives no word away" {
  var village = ashore(["ann", "bob"])
  expect enter(edit village, "ann", "ask brill back crown").lines("bob") == [
    "ann speaks to brill:",
    "  given     crown whip-fin, back hook-claw",
    "  returned  crown sail-fin, back comb-claw",
    "brill wobbles politely. That was only small talk.",
    "Tide [~...............] 15 exchanges left",
  ]
}

test "a guest who gives away every stalk is blind until one comes back" {
  var village = ashore(["ann", "bob"])
  told = enter(edit village, "bob", "ask mott crown chest")
  expect told.text("bob").contains("You can't see what mott makes of it.\nYou can no longer see")
  expect enter(edit village, "bob", "watch") fails :unable(:see)
  expect enter(edit village, "ann", "watch").text("bob")
    == "{unseen}\nTide [~~..............] 14 exchanges left\n"
  expect enter(edit village, "bob", "look") fails :unable(:see)
  expect enter(edit village, "ann", "ask oolo back left").text("bob")
    == "{unseen}\nTide [~~~.............] 13 exchanges left\n"
  expect village.notes("bob") == []

  expect enter(edit village, "bob", "ask mott crown").text("bob").contains("You can see now.")
  expect enter(edit village, "bob", "look").text("bob").contains("*ann")
}

test "a guest with no claw can't move a limb" {
  var village = ashore(["ann", "bob"])
  _ = enter(edit village, "ann", "ask oolo back")
  _ = enter(edit village, "ann", "ask zeb tail")
  expect enter(edit village, "ann", "move left right") fails :unable(:grip)
}

// Has ann ask mott to tune the statues with embers, which costs her a fin.
fn do_a_chore(edit village: Village) -> Told {
  for line in ["move left back", "move left crown", "move left chest"] {
    _ = enter(edit village, "ann", line)
  }

  enter(edit village, "ann", "ask mott back left crown")
}

test "everyone hears of a chore that's done, and the board shows it" {
  var village = ashore(["ann", "bob"])
  expect enter(edit village, "dan", "chores").lines("dan")[6..9] == [
    "[ ] tune the statues with embers",
    "      (deed: song, thing: stone, tool: fire)",
    "      3 pearls; the helper needs a claw",
  ]

  told = do_a_chore(edit village)
  for name in ["ann", "bob", "dan"] {
    expect told.text(name).contains("GONG! ann earns 3 pearls for: tune the statues with embers.\n")
  }

  expect enter(edit village, "ann", "me").text("ann").ends_with("You carry 3 pearls.\n")
  expect enter(edit village, "dan", "chores").lines("dan")[6] == "[x] tune the statues with embers"
}

test "each guest carries their own pearls, in whichever body" {
  var village = ashore(["ann", "bob"])
  _ = do_a_chore(edit village)
  expect enter(edit village, "bob", "me").text("bob").ends_with("You carry 0 pearls.\n")
  _ = depart(edit village, "bob")
  expect enter(edit village, "dan", "look")
    .text("dan")
    .contains("Body 2 was left in the village, with 0 pearls.")
  expect enter(edit village, "dan", "wear 2").text("ann")
    == "dan walks up to the village in body 2.\n"
  expect enter(edit village, "dan", "home").text("dan") == "You swim home with 0 pearls.\n"
}

test "at high water, whoever spent a fin is stranded" {
  var village = ashore(["ann", "bob"])
  _ = do_a_chore(edit village)
  expect enter(edit village, "ann", "home") fails :unable(:swim)
  for water in 2..16 {
    told = enter(edit village, "bob", "watch")
    expect told.text("ann").contains("FIND TWO FINS!") == (water >= 13)
    expect not told.text("bob").contains("FIND TWO FINS!") and not told.text("dan").contains("FIND")
  }

  expect enter(edit village, "bob", "watch").lines("dan")[2..9] == [
    "=== Tide 1 is over ===",
    "The sea pours into the square!",
    "  ann can't swim, is STRANDED, and loses 3 pearls.",
    "  bob swam home with 0 pearls.",
    "Chores left undone: 6. Pearls brought home: 0. The best here is 0.",
    "The next tide has 1 great chore for a group.",
    "The water drops, the bodies wash up on the beach, and new chores are posted.",
  ]
  expect enter(edit village, "ann", "me") fails :no_body
  expect village.water == 0 and village.board.unpaid() == 19

  // The body is as ann left it, but the pearls are gone.
  _ = enter(edit village, "dan", "wear 1")
  expect not village.can("dan", :swim) and village.pearls(1) == 0
}

test "the tide turns early once everyone is home, and waits for a body that was abandoned" {
  var village = ashore(["ann", "bob"])
  _ = do_a_chore(edit village)
  _ = enter(edit village, "ann", "ask mott back")
  _ = depart(edit village, "ann")
  expect enter(edit village, "bob", "home").text("dan") == "bob swims home with 0 pearls.\n"
  expect enter(edit village, "dan", "wear 2") fails :body_taken
  expect enter(edit village, "dan", "look")
    .text("dan")
    .contains("Body 1 was left in the village, with 3 pearls.")

  _ = enter(edit village, "dan", "wear 1")
  expect enter(edit village, "dan", "home").lines("bob")[..6] == [
    "dan swims home with 3 pearls.",
    "=== Tide 1 is over ===",
    "Everyone is back in the boat.",
    "  dan swam home with 3 pearls.",
    "  bob swam home with 0 pearls.",
    "Chores left undone: 6. Pearls brought home: 3. That's this village's best yet.",
  ]
}

test "each tide has new chores, and shows everyone the beach" {
  var village = ashore(["ann", "bob"])
  var boards: List<Board> = [village.board]
  _ = enter(edit village, "bob", "home")
  for _ in 0..3 {
    told = enter(edit village, "ann", "home")
    for name in ["ann", "bob", "dan"] {
      expect told.text(name).ends_with("\n{views.beach(village)}\n")
    }

    expect not boards.has(village.board)
    boards.push(village.board)
    _ = enter(edit village, "ann", "wear 1")
  }
}

test "the village's best haul outlasts smaller ones, and its guests" {
  var village = ashore(["ann", "bob"])
  _ = do_a_chore(edit village)
  _ = enter(edit village, "ann", "ask mott back")
  for name in ["ann", "bob"] { _ = enter(edit village, name, "home") }
  for name in ["ann", "bob", "dan"] { _ = depart(edit village, name) }
  _ = arrive(edit village, "dan")
  for tide in 2..=3 {
    _ = enter(edit village, "dan", "wear 3")
    ending = enter(edit village, "dan", "home").text("dan")
    expect ending.contains("=== Tide {tide} is over ===")
    expect ending.contains("Pearls brought home: 0. The best here is 3.")
  }
}

test "an empty body doesn't swim" {
  var village = ashore(["ann", "bob"])
  _ = depart(edit village, "ann")
  for _ in 1..16 { _ = enter(edit village, "bob", "watch") }
  expect enter(edit village, "bob", "watch").text("bob").contains("Body 1 lies empty")
}

test "a friend can give up a fin, but only by agreeing to" {
  var village = ashore(["ann", "bob"])
  _ = do_a_chore(edit village)
  told = enter(edit village, "ann", "offer bob back")
  expect told.lines("ann")
    == ["You make offer 1 to bob:", "  you'd give  back hook-claw", "  you'd get   back whip-fin"]
  expect told.lines("bob") == [
    "ann makes you an offer:",
    "  you'd give  back whip-fin",
    "  you'd get   back hook-claw",
    "To agree: accept 1",
  ]
  expect not told.guests().has("dan") and village.water == 1
  expect enter(edit village, each("ann", "dan"), "accept 1") fails :no_such_offer

  done = enter(edit village, "bob", "accept 1")
  expect done.text("ann").contains("You can swim now.")
  expect done.text("bob").contains("You can no longer swim")
  expect village.water == 2
  expect enter(edit village, "bob", "accept 1") fails :no_such_offer
}

// Has cat take body 3, and give away both its stalks.
fn add_blind_guest(edit village: Village) {
  village.arrive("cat")
  village.wear("cat", 3)
  expect enter(edit village, "cat", "ask ixie right back").text("cat").contains("can no longer see")
}

test "a trade is shown as it happened, but only to its two sides and to those with a stalk" {
  var village = ashore(["ann", "bob"])
  add_blind_guest(edit village)
  village.arrive("eve")
  village.wear("eve", 4)
  _ = enter(edit village, "ann", "offer bob back right")
  told = enter(edit village, "bob", "accept 1")

  shown = [
    "ann speaks to bob:",
    "  given     right glow-stalk, back hook-claw",
    "  returned  right hook-claw, back whip-fin\n",
  ].join("\n")
  gauge = "Tide [~~..............] 14 exchanges left\n"
  expect told.text("ann") == "{shown}You can no longer peer: that takes two stalks.\n{gauge}"
  expect told.text("bob") == "{shown}You can no longer swim: that takes two fins.\n{gauge}"
  expect told.text("eve") == "{shown}{gauge}"
  expect told.text(each("dan", "cat")) == "{unseen}\n{gauge}"
  expect village.body("ann").limbs == [:whip, :sail, :hook, :eye, :whip, :hook]
  expect village.body("bob").limbs == [:glow, :sail, :glow, :eye, :hook, :hook]
}

test "a guest who can't see still feels their own trade" {
  var village = ashore(["ann", "bob"])
  add_blind_guest(edit village)
  (from, to, given, returned) =
    each(("cat", "ann", "comb-claw", "hook-claw"), ("ann", "cat", "hook-claw", "comb-claw"))
  expect enter(edit village, from, "offer {to} tail").lines("cat")[1..3]
    == ["  you'd give  tail comb-claw", "  you'd get   tail hook-claw"]
  expect enter(edit village, to, "accept 1").lines("cat")[..3]
    == ["{from} speaks to {to}:", "  given     tail {given}", "  returned  tail {returned}"]
}

type Errand = ask(Local, Socket, Socket) | trade(Socket) | watch

// All that `outsider` is told while ann runs this errand, and by trying commands afterward.
fn overheard(outsider: Name, errand: Errand) -> List<Text> {
  var village = ashore(["ann", "bob"])
  add_blind_guest(edit village)
  _ = enter(
    edit village,
    "ann",
    "offer bob {if errand is :trade(socket) { socket.name } else { "tail" }}",
  )
  told = match errand {
    :ask(local, one, other) => {
      sockets = if one == other { Text(one.name) } else { "{one.name} {other.name}" }
      enter(edit village, "ann", "ask {local.name} {sockets}")
    }
    :trade(_) => enter(edit village, "bob", "accept 1")
    :watch => enter(edit village, "ann", "watch")
  }

  var heard: List<Text> = [told.text(outsider)]
  for line in [
    "look", "watch", "notes", "me", "chores", "offers", "accept 1", "decline 1", "withdraw",
    "move left tail",
  ] {
    heard.push(attempt(edit village, outsider, line).text(outsider))
  }

  heard
}

// None of these errands is a chore, which everyone would hear of.
test "a guest who can't see can't tell one exchange from another" (errand: Errand) {
  outsider = each("dan", "cat")
  expect overheard(outsider, errand) == overheard(outsider, :ask(:oolo, :tail, :tail))
}

test "a guest's list has the offers that they made or were made, each from their own side" {
  var village = ashore(["ann", "bob"])
  _ = enter(edit village, "ann", "offer bob back")
  _ = enter(edit village, "bob", "offer ann crown")
  expect enter(edit village, "ann", "offers").lines("ann") == [
    "Offer 1, from ann to bob:",
    "  you'd give  back hook-claw",
    "  you'd get   back whip-fin",
    "Yet to accept: bob.",
    "Offer 2, from bob to ann:",
    "  you'd give  crown whip-fin",
    "  you'd get   crown glow-stalk",
    "Yet to accept: ann.",
  ]
  told = enter(edit village, "dan", "offers")
  expect told.guests() == ["dan"] and told.lines("dan") == ["You have no open offers."]
  expect village.water == 0
}

test "an offer is only made to another visitor with a body" {
  var village = ashore(["ann", "bob"])
  to = each("ann", "dan", "mott", "nobody")
  expect enter(edit village, "ann", "offer {to} back") fails :no_such_visitor
  expect enter(edit village, "dan", "offer ann back") fails :no_body
}

test "an offer is no good once either side's limbs have moved" {
  var village = ashore(["ann", "bob"])
  _ = enter(edit village, "ann", "offer bob back")
  _ = enter(edit village, each("ann", "bob"), each("move back left", "ask zeb crown right"))
  expect enter(edit village, "bob", "accept 1") fails :stale_offer
}

test "an offer can be accepted once its limbs are put back, as its refusal says" {
  var village = ashore(["ann", "bob"])
  _ = enter(edit village, "ann", "offer bob back")
  _ = enter(edit village, "ann", "move back left")
  expect attempt(edit village, "bob", "accept 1").lines("bob") == [
    "Limbs have moved since that offer was made. Put them back to accept it, or its maker can type: renew",
  ]
  _ = enter(edit village, "ann", "move back left")
  expect enter(edit village, "bob", "accept 1").text("bob").starts_with("ann speaks to bob:")
}

test "a request that's seen again is the newest note, and outlasts older ones" {
  var village = ashore(["ann"])
  for watch in 0..36 {
    if watch is 16 | 32 { _ = enter(edit village, "ann", "wear 1") }
    _ = enter(edit village, "ann", "watch")
  }

  listed = enter(edit village, "ann", "notes").text("ann")
  notes = listed.lines().filter(line => not line.starts_with("  = "))
  expect notes.size == 30 and notes[0] == "left comb-claw, right sail-fin, back whip-fin"
  expect notes[26] == "crown eye-stalk, left hook-claw, back whip-fin"
  expect not notes.has("left eye-stalk, chest sail-fin, back hook-claw")
}
