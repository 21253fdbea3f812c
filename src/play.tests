import ./command

// A village where ann and bob wear bodies 1 and 2, and cat is still in the boat.
fn visited() -> Village {
  var village = Village(0, "mossy")
  for name in ["ann", "bob", "cat"] { village.arrive(name) }
  village.wear("ann", 1)
  village.wear("bob", 2)
  village
}

// Runs a line that `name` typed, and returns what each guest was told.
fn enter(edit village: Village, name: Name, line: Str) -> Map<Text, Text> {
  :play(order) = command.parse(line) else panic("that isn't a village's command")
  var told = Map<Text, Text>()
  for message in run(edit village, name, order) {
    expect not message.text.contains("\n\n")
    told.get_or_insert(message.to, "").add("{message.text}\n")
  }

  told
}

test "a request is seen by those with a stalk, and only heard from the boat" {
  var village = visited()
  told = enter(edit village, "ann", "ask mott back left")
  shown = [
    "  given     left sail-fin, back hook-claw",
    "  returned  left eye-stalk, back hook-claw",
    "mott hurries off to toast the bells.",
    "  (deed: fire, thing: song)\n",
  ].join("\n")
  expect told["ann"] == "You speak to mott:\n{shown}You can no longer swim: that takes two fins.\n"
  expect told["bob"] == "ann speaks to mott:\n{shown}"
  expect told["cat"] == "{unseen}\n"
  expect enter(edit village, "bob", "notes")["bob"]
    == "left sail-fin, back hook-claw\n  = deed: fire, thing: song\n"
  expect enter(edit village, "cat", "notes")["cat"].starts_with("You haven't seen")
}

test "a guest who gives away every stalk is blind until one comes back" {
  var village = visited()
  told = enter(edit village, "bob", "ask mott crown chest")
  expect told["bob"].contains("You can't see what mott makes of it.\nYou can no longer see")
  expect enter(edit village, "bob", "watch") fails :unable(:see)
  expect enter(edit village, "ann", "watch")["bob"] == "{unseen}\n"
  expect enter(edit village, "bob", "look") fails :unable(:see)
  expect enter(edit village, "ann", "ask oolo back left")["bob"] == "{unseen}\n"
  expect village.notes("bob") == []

  expect enter(edit village, "bob", "ask mott crown")["bob"].contains("You can see now.")
  expect enter(edit village, "bob", "look")["bob"].contains("*ann")
}

test "a guest with no claw can't move a limb" {
  var village = visited()
  _ = enter(edit village, "ann", "ask oolo back")
  _ = enter(edit village, "ann", "ask zeb tail")
  expect enter(edit village, "ann", "move left right") fails :unable(:grip)
}

// Has ann ask mott to tune the statues with embers, which costs her a fin.
fn do_a_chore(edit village: Village) -> Map<Text, Text> {
  for line in ["move left back", "move left crown", "move left chest"] {
    _ = enter(edit village, "ann", line)
  }

  enter(edit village, "ann", "ask mott back left crown")
}

test "everyone hears of a chore that's done, and the board shows it" {
  var village = visited()
  expect enter(edit village, "cat", "chores")["cat"].lines()[6..9] == [
    "[ ] tune the statues with embers",
    "      (deed: song, thing: stone, tool: fire)",
    "      3 pearls; the helper needs a claw",
  ]

  told = do_a_chore(edit village)
  for name in ["ann", "bob", "cat"] {
    expect told[name].contains("GONG! ann earns 3 pearls for: tune the statues with embers.\n")
  }

  expect enter(edit village, "ann", "me")["ann"].ends_with("You carry 3 pearls.\n")
  expect enter(edit village, "cat", "chores")["cat"].lines()[6]
    == "[x] tune the statues with embers"
}
