// Speaking to the locals, and what each guest sees of it and notes.
import ./crowd { Local }
import ./helpers { add_blind_guest, ashore, attempt, do_a_chore, enter }
import ./limbs { Socket }

test "a request is seen by those with a stalk, and only heard from the boat" {
  var village = ashore(["ann", "bob"])
  told = enter(edit village, "ann", "ask mott back left")
  shown = [
    "  given     left sail-fin, back hook-claw",
    "  returned  left eye-stalk, back hook-claw",
    "mott hurries off to toast the bells.",
    "  (deed: fire, thing: song)\n",
  ].join("\n")
  loss = "You can no longer swim: that takes two fins.\n"
  gauge = "Tide [~...............] 15 exchanges left\n"
  expect told.text("ann") == "You speak to mott:\n{shown}{loss}{gauge}"
  expect told.text("bob") == "ann speaks to mott:\n{shown}{gauge}"
  expect told.text("dan") == "{unseen}\n{gauge}"
  expect enter(edit village, "bob", "notes").text("bob")
    == "left sail-fin, back hook-claw\n  = deed: fire, thing: song\n"
  expect enter(edit village, "dan", "notes").text("dan").starts_with("You haven't seen")
}

test "a local that can't do the deed is said to fail at it" {
  var village = ashore(["ann", "bob"])
  for line in ["move right back", "move left tail"] { _ = enter(edit village, "ann", line) }
  told = enter(edit village, "ann", "ask brill back left")
  for name in ["ann", "bob"] {
    expect told.lines(name)[3..6] == [
      "brill tries to wrap the lamps,",
      "  (deed: kelp, thing: fire)",
      "but can't swim: that takes two fins.",
    ]
    expect not told.text(name).contains("hurries off")
  }
}

test "small talk gives no word away" {
  var village = ashore(["ann", "bob"])
  expect enter(edit village, "ann", "ask brill back crown").lines("bob") == [
    "ann speaks to brill:",
    "  given     crown whip-fin, back hook-claw",
    "  returned  crown sail-fin, back comb-claw",
    "brill wobbles politely. That was only small talk.",
    "Tide [~...............] 15 exchanges left",
  ]
}

test "a guest who gives away every stalk is blind until one comes back" {
  var village = ashore(["ann", "bob"])
  told = enter(edit village, "bob", "ask mott crown chest")
  expect told.text("bob").contains("You can't see what mott makes of it.\nYou can no longer see")
  expect enter(edit village, "bob", "watch") fails :unable(:see)
  expect enter(edit village, "ann", "watch").text("bob")
    == "{unseen}\nTide [~~..............] 14 exchanges left\n"
  expect enter(edit village, "bob", "look") fails :unable(:see)
  expect enter(edit village, "ann", "ask oolo back left").text("bob")
    == "{unseen}\nTide [~~~.............] 13 exchanges left\n"
  expect village.notes("bob") == []

  expect enter(edit village, "bob", "ask mott crown").text("bob").contains("You can see now.")
  expect enter(edit village, "bob", "look").text("bob").contains("*ann")
}

test "a guest with no claw can't move a limb" {
  var village = ashore(["ann", "bob"])
  _ = enter(edit village, "ann", "ask oolo back")
  _ = enter(edit village, "ann", "ask zeb tail")
  expect enter(edit village, "ann", "move left right") fails :unable(:grip)
}

test "everyone hears of a chore that's done, and the board shows it" {
  var village = ashore(["ann", "bob"])
  expect enter(edit village, "dan", "chores").lines("dan")[6..9] == [
    "[ ] tune the statues with embers",
    "      (deed: song, thing: stone, tool: fire)",
    "      3 pearls; the helper needs a claw",
  ]

  told = do_a_chore(edit village)
  for name in ["ann", "bob", "dan"] {
    expect told.text(name).contains("GONG! ann earns 3 pearls for: tune the statues with embers.\n")
  }

  expect enter(edit village, "ann", "me").text("ann").ends_with("You carry 3 pearls.\n")
  expect enter(edit village, "dan", "chores").lines("dan")[6] == "[x] tune the statues with embers"
}

test "each guest carries their own pearls, in whichever body" {
  var village = ashore(["ann", "bob"])
  _ = do_a_chore(edit village)
  expect enter(edit village, "bob", "me").text("bob").ends_with("You carry 0 pearls.\n")
  _ = depart(edit village, "bob")
  expect enter(edit village, "dan", "look")
    .text("dan")
    .contains("Body 2 was left in the village, with 0 pearls.")
  expect enter(edit village, "dan", "wear 2").text("ann")
    == "dan walks up to the village in body 2.\n"
  expect enter(edit village, "dan", "home").text("dan") == "You swim home with 0 pearls.\n"
}

type Errand = ask(Local, Socket, Socket) | trade(Socket) | watch

// All that `outsider` is told while ann runs this errand, and by trying commands afterward.
fn overheard(outsider: Name, errand: Errand) -> List<Text> {
  var village = ashore(["ann", "bob"])
  add_blind_guest(edit village)
  _ = enter(
    edit village,
    "ann",
    "offer bob {if errand is :trade(socket) { socket.name } else { "tail" }}",
  )
  told = match errand {
    :ask(local, one, other) => {
      sockets = if one == other { Text(one.name) } else { "{one.name} {other.name}" }
      enter(edit village, "ann", "ask {local.name} {sockets}")
    }
    :trade(_) => enter(edit village, "bob", "accept 1")
    :watch => enter(edit village, "ann", "watch")
  }

  var heard: List<Text> = [told.text(outsider)]
  for line in [
    "look", "watch", "notes", "me", "chores", "offers", "accept 1", "decline 1", "withdraw",
    "move left tail",
  ] {
    heard.push(attempt(edit village, outsider, line).text(outsider))
  }

  heard
}

// None of these errands is a chore, which everyone would hear of.
test "a guest who can't see can't tell one exchange from another" (errand: Errand) {
  outsider = each("dan", "cat")
  expect overheard(outsider, errand) == overheard(outsider, :ask(:oolo, :tail, :tail))
}

test "a request that's seen again is the newest note, and outlasts older ones" {
  var village = ashore(["ann"])
  for watch in 0..36 {
    if watch is 16 | 32 { _ = enter(edit village, "ann", "wear 1") }
    _ = enter(edit village, "ann", "watch")
  }

  listed = enter(edit village, "ann", "notes").text("ann")
  notes = listed.lines().filter(line => not line.starts_with("  = "))
  expect notes.size == 30 and notes[0] == "left comb-claw, right sail-fin, back whip-fin"
  expect notes[26] == "crown eye-stalk, left hook-claw, back whip-fin"
  expect not notes.has("left eye-stalk, chest sail-fin, back hook-claw")
}
