// Great chores as their players meet them, in the village mossy with the default seed.
import ./helpers { Told, ashore, enter }
import ./language { Role }
import ./limbs { Socket }
import ./names { Name }
import ./play
import ./village { Village }

// Has the givers move their limbs into place for a chore, one giver for each of its words. Returns
// the parts, as in "ann back left, bob crown".
fn arrange(edit village: Village, chore: Int, givers: [Name]) -> Text {
  request = village.board.chores[chore].request
  var parts = Map<Name, List<Socket>>()
  for index, role in Role.all.filter(role => request.word(role) is not none) {
    (name, to) = (givers[index], village.language.socket_for(role))
    edit sockets = parts.get_or_insert(name, [])
    from = Socket.all.first_where(from => {
      not sockets.has(from)
        and village.language.word_for(village.body(name).at(from)) == request.word(role)
    }) else panic("{name} has no limb for the {role.name}")

    if from != to { _ = enter(edit village, name, "move {from.name} {to.name}") }
    sockets.push(to)
  }

  parts.map((name, sockets) => "{name} {sockets.map(socket => socket.name).join(" ")}").join(", ")
}

// Has the parts said, by `ask` if there's only one, and returns what each guest is told of it.
fn say(edit village: Village, local: Str, parts: Str) -> Told {
  names = parts.split(',').map(part => Name(part.trim().cut(' ').0))
  if names.size == 1 {
    return enter(edit village, names[0], "ask {local}{parts[names[0].size..]}")
  }

  var told = enter(edit village, names[0], "chorus {local} {parts}")
  prompt = told.lines(names[1]).last() else panic("a voice is told how to agree")
  line = Text(prompt.trim_prefix("To agree: "))
  for name in names[1..] { told = enter(edit village, name, line) }
  told
}

fn chores(edit village: Village) -> List<Text> { enter(edit village, "dan", "chores").lines("dan") }

test "a great chore is posted for the second wearer, and takes the most voices that there have been" {
  var village = ashore(["ann"])
  for name in ["bob", "cat"] { village.arrive(name) }
  ordinary = chores(edit village)
  expect ordinary.size == 6 * 3

  told = enter(edit village, "bob", "wear 2")
  expect told.guests().size == 4
  expect told.guests().all(
    name => told.lines(name).last() == "The village posts 1 great chore, for 2 voices. Try: chores"
  )
  posted = ordinary + [
    "[ ] wrap the lamps with a mirror in the choir for the divers at dusk",
    "      (deed: kelp, thing: fire, tool: moon, place: song, friend: water, time: stone)",
  ]
  expect chores(edit village)
    == posted + ["      a great chore, for 2 voices: 12 pearls; the helper needs two fins"]

  raised = enter(edit village, "cat", "wear 3")
  expect raised.guests()
      .count(name => raised.lines(name).last() == "Each great chore now takes 3 voices.")
    == 4
  for_three = posted + ["      a great chore, for 3 voices: 12 pearls; the helper needs two fins"]
  expect chores(edit village) == for_three
  _ = enter(edit village, "cat", "home")
  expect chores(edit village) == for_three
  expect enter(edit village, "cat", "wear 4").lines("dan")
    == ["cat walks up to the village in body 4."]
  expect chores(edit village) == for_three
}

test "a body that's abandoned doesn't count toward great chores" {
  var village = ashore(["ann"])
  _ = play.depart(edit village, "ann")
  expect enter(edit village, "dan", "wear 2")
    .lines("dan")
    .all(line => not line.contains("great chore"))
  _ = enter(edit village, "dan", "home")
  _ = enter(edit village, "dan", "wear 3")
  expect village.board.chores.size == 6
}

const obeyed =
  "oolo hurries off to wrap the lamps with a mirror in the choir for the divers at dusk."

test "a great chore pays nothing to one voice, two pearls a word to enough of them, and only once" {
  var village = ashore(["ann", "bob"])
  great = village.board.chores[6].request
  _ = enter(edit village, "ann", "ask mott tail")  // Now she has one limb of each kind.
  alone = arrange(edit village, 6, List.filled(6, "ann"))
  var told = say(edit village, "oolo", alone)
  expect told.lines("ann").has(obeyed) and told.lines("bob").has(obeyed)
  expect told.lines("ann").has("Nobody is paid: that great chore takes 2 voices.")
  expect told.guests().count(name => told.text(name).contains("Nobody is paid")) == 1
  expect village.pearls(1) == 0 and village.board.wants(great)

  _ = say(edit village, "oolo", alone)  // She takes her limbs back.
  together = arrange(edit village, 6, ["ann", "bob", "ann", "ann", "ann", "bob"])
  told = say(edit village, "oolo", together)
  expect told.lines("dan")[1]
    .starts_with("GONG! ann earns 8 pearls and bob earns 4 pearls for: wrap")
  expect village.pearls(1) == 8 and village.pearls(2) == 4 and not village.board.wants(great)

  for _ in 0..2 { told = say(edit village, "oolo", together) }
  expect told.lines("ann").has(obeyed)
  expect told.lines("ann")
    .all(line => not line.contains("GONG") and not line.contains("Nobody is paid"))
  expect village.pearls(1) == 8 and village.pearls(2) == 4
}

test "a chorus falls short if another guest takes a body before it's spoken" {
  var village = ashore(["ann", "bob"])
  _ = enter(edit village, "ann", "ask mott tail")
  parts = arrange(edit village, 6, ["ann", "bob", "ann", "ann", "ann", "bob"])
  _ = enter(edit village, "ann", "chorus oolo {parts}")
  _ = enter(edit village, "dan", "wear 3")
  told = enter(edit village, "bob", "accept 1")
  for name in ["ann", "bob", "dan"] {
    expect told.lines(name).has(obeyed)
    expect told.lines(name).has("Nobody is paid: that great chore takes 3 voices.")
      == (name != "dan")
  }

  expect village.board.unpaid() == 31 and village.water == 3
}

test "a speaker who can't see isn't told why a great chore went unpaid" {
  var village = ashore(["ann", "bob"])
  _ = enter(edit village, "ann", "ask mott tail")

  // bob takes ixie's only stalk, so ann gets none for hers.
  for line in ["move crown right", "ask ixie crown"] { _ = enter(edit village, "bob", line) }
  alone = arrange(edit village, 6, List.filled(6, "ann"))
  told = say(edit village, "ixie", alone)
  expect told.lines("ann").has("You can't see what ixie makes of it.")
  expect told.lines("bob").any(line => line.starts_with("ixie hurries off to wrap the lamps"))
  expect told.guests().all(name => not told.text(name).contains("great chore"))
}

// Each step is a chore's place on the board, the local who is asked, and who gives each word.
fn do_chores(edit village: Village, steps: [(Int, Str, Str)]) {
  for (chore, local, givers) in steps {
    parts = arrange(edit village, chore, givers.words().map(name => Name(name)))
    expect say(edit village, local, parts).lines("dan")[1].starts_with("GONG!")
  }
}

// Returns the report, from its count of chores to the line before the last.
fn swim_home(edit village: Village, names: [Name]) -> List<Text> {
  var lines = List<Text>()
  for name in names { lines = enter(edit village, name, "home").lines("dan") }
  start = lines.find_where(line => line.starts_with("Chores left")) else panic("the tide goes on")
  end = lines.find_where(line => line.starts_with("The water drops")) else panic("it's cut short")
  lines[start..end]
}

// Has ann and bob take their bodies again, and returns what the village posts.
fn come_back(edit village: Village) -> Text {
  _ = enter(edit village, "ann", "wear 1")
  enter(edit village, "bob", "wear 2").lines("dan")[1]
}

test "a perfect tide earns another great chore, a flawed one loses one, and a lone guest changes nothing" {
  var village = ashore(["ann", "bob"])
  do_chores(edit village, [
    (2, "brill", "bob bob ann"),
    (5, "mott", "ann bob ann bob ann"),
    (1, "zeb", "bob ann"),
    (0, "zeb", "bob bob"),
    (4, "oolo", "ann bob bob ann"),
    (3, "mott", "bob bob bob"),
  ])
  expect swim_home(edit village, ["ann", "bob"]) == [
    "Chores left undone: 1. Pearls brought home: 19. That's this village's best yet.",
    "The next tide has 1 great chore for a group.",
  ]

  expect come_back(edit village) == "The village posts 1 great chore, for 2 voices. Try: chores"
  do_chores(edit village, [
    (3, "oolo", "bob ann bob"),
    (6, "zeb", "bob ann bob ann ann ann"),
    (1, "oolo", "bob bob"),
    (4, "zeb", "ann bob ann ann"),
    (2, "zeb", "bob ann bob"),
    (0, "zeb", "bob bob"),
    (5, "oolo", "bob ann ann bob bob"),
  ])
  expect swim_home(edit village, ["ann", "bob"]) == [
    "Chores left undone: 0. Pearls brought home: 31. That's this village's best yet.",
    "A PERFECT TIDE! The whole village waves whatever it has left.",
    "The next tide has 2 great chores for a group.",
  ]

  _ = enter(edit village, "ann", "wear 1")
  expect chores(edit village).size == 6 * 3
  expect swim_home(edit village, ["ann"])
    == ["Chores left undone: 6. Pearls brought home: 0. The best here is 31."]

  expect come_back(edit village) == "The village posts 2 great chores, for 2 voices. Try: chores"
  expect swim_home(edit village, ["ann", "bob"]) == [
    "Chores left undone: 8. Pearls brought home: 0. The best here is 31.",
    "The next tide has 1 great chore for a group.",
  ]
  expect come_back(edit village) == "The village posts 1 great chore, for 2 voices. Try: chores"
}

test "posting great chores changes neither what the locals say nor the next tide's chores" {
  var alone = ashore(["ann"]), together = ashore(["ann", "bob"])
  for _ in 0..15 {
    expect enter(edit alone, "ann", "watch").lines("ann")
      == enter(edit together, "ann", "watch").lines("ann")
  }

  _ = enter(edit alone, "ann", "watch")
  _ = enter(edit together, "ann", "watch")
  expect alone.board == together.board and alone.board != ashore([]).board
}
