// Choruses as their players meet them, in the village mossy with the default seed.
import ./helpers { Told, ashore, enter, idle, unseen }
import ./play
import ./village { Village }

// Has ann propose that she and bob ask mott to tune the statues with embers.
fn propose_a_chore(edit village: Village) -> Told {
  _ = enter(edit village, "ann", "move left back")
  for line in ["move left chest", "move crown right"] { _ = enter(edit village, "bob", line) }
  enter(edit village, "ann", "chorus mott ann back, bob left crown")
}

test "each voice is shown who would give what, and what they'd get and lose" {
  var village = ashore(["ann", "bob", "cat"])
  told = propose_a_chore(edit village)
  parts: List<Text> = [
    "Offer 1, from ann, is a chorus to mott:",
    "  bob would give  crown hook-claw, left eye-stalk",
    "  ann would give  back sail-fin",
  ]
  expect told.lines("ann")
    == parts + [
      "  you'd get  back hook-claw",
      "You could no longer swim: that takes two fins.",
      "Yet to accept: bob.",
    ]
  expect told.lines("bob")
    == parts + [
      "  you'd get  crown hook-claw, left eye-stalk",
      "Yet to accept: bob.",
      "To agree: accept 1",
    ]
  expect told.guests().size == 2 and village.water == 0
  expect village.body("ann").at(:back) == :sail
  expect enter(edit village, "ann", "offers").lines("ann") == told.lines("ann")
  expect enter(edit village, "cat", "offers").lines("cat") == ["You have no open offers."]
}

test "a chorus that's refused leaves the proposer's offer standing" {
  var village = ashore(["ann", "bob", "cat"])
  _ = enter(edit village, "ann", "offer bob left")
  expect enter(edit village, "ann", "chorus mott ann back") fails :too_few_voices
  expect enter(edit village, "ann", "chorus mott ann back, bob back") fails :repeated_socket
  expect enter(edit village, "ann", "chorus mott ann back, ann left") fails :repeated_voice
  expect enter(edit village, "ann", "chorus mott ann back, bob") fails :silent_voice("bob")
  expect enter(edit village, "ann", "chorus mott ann back, dan left") fails :absent_voice("dan")
  expect enter(edit village, "ann", "chorus mott ann back, zeb left") fails :absent_voice("zeb")
  expect enter(edit village, "ann", "chorus mott bob back, cat left") fails :not_a_voice
  expect enter(edit village, "dan", "chorus mott dan back, cat left") fails :no_body
  expect enter(edit village, "cat", "decline 1") fails :no_such_offer
  expect enter(edit village, "bob", "offers").lines("bob")[0] == "Offer 1, from ann to bob:"

  told = enter(edit village, "ann", "chorus mott ann back, bob left, cat crown")
  expect told.lines("cat")[0] == "Offer 2, from ann, is a chorus to mott:"
  expect enter(edit village, "bob", "accept 1") fails :no_such_offer
}

test "a voice who can't see is shown none of the local's limbs" {
  var village = ashore(["ann", "bob"])
  _ = enter(edit village, "bob", "ask mott crown chest")
  told = enter(edit village, "ann", "chorus zeb ann back, bob left")
  parts: List<Text> = [
    "Offer 1, from ann, is a chorus to zeb:",
    "  bob would give  left sail-fin",
    "  ann would give  back hook-claw",
  ]
  expect told.lines("ann") == parts + ["  you'd get  back comb-claw", "Yet to accept: bob."]
  blind = parts + ["You can't see what you'd get.", "Yet to accept: bob."]
  expect told.lines("bob") == blind + ["To agree: accept 1"]
  expect enter(edit village, "bob", "offers").lines("bob") == blind
}

test "the last accept swaps every part, and each voice earns a pearl a word" {
  var village = ashore(["ann", "bob", "cat"])
  _ = propose_a_chore(edit village)
  told = enter(edit village, "bob", "accept 1")
  seen: List<Text> = [
    "bob and ann speak to mott:",
    "  bob gave  crown hook-claw, left eye-stalk",
    "  ann gave  back sail-fin",
    "  returned  crown hook-claw, left eye-stalk, back hook-claw",
    "mott hurries off to tune the statues with embers.",
    "  (deed: song, thing: stone, tool: fire)",
  ]
  heard: List<Text> = [
    "GONG! bob earns 2 pearls and ann earns 1 pearl for: tune the statues with embers.",
    "Tide [~~..............] 14 exchanges left",
  ]
  expect told.lines("ann") == seen + ["You can no longer swim: that takes two fins."] + heard
  expect told.lines("bob") == seen + heard and told.lines("cat") == seen + heard
  expect told.lines("dan") == [Text(unseen)] + heard

  expect village.crowd.body(:local(:mott)).bundle([:crown, :left, :back]).limbs
    == [:hook, :eye, none, none, :sail, none]
  expect [village.pearls(1), village.pearls(2), village.pearls(3)] == [1, 2, 0]
  expect not village.can("ann", :swim)
  expect enter(edit village, "bob", "accept 1") fails :no_such_offer

  name = each("ann", "bob")
  expect enter(edit village, name, "notes").lines(name) == [
    "crown hook-claw, left eye-stalk, back sail-fin",
    "  = deed: song, thing: stone, tool: fire",
  ]
}

test "no limb moves until every voice has accepted, with the limbs as they were" {
  var village = ashore(["ann", "bob", "cat"])
  before = copy village.crowd
  _ = enter(edit village, "ann", "chorus oolo ann crown, bob left, cat tail")
  told = enter(edit village, "bob", "accept 1")
  expect told.guests().size == 3 and village.crowd == before and village.water == 0
  for name in ["ann", "bob", "cat"] {
    expect told.lines(name) == ["bob accepts offer 1. Yet to accept: cat."]
    expect enter(edit village, name, "offers").lines(name).last() == "Yet to accept: cat."
  }

  expect enter(edit village, "bob", "accept 1") fails :already_accepted
  expect enter(edit village, each("ann", "dan"), "accept 1") fails :no_such_offer
  _ = enter(edit village, "bob", "decline 1")
  expect enter(edit village, "cat", "accept 1") fails :no_such_offer

  _ = enter(edit village, "ann", "chorus oolo ann crown, bob left, cat tail")
  for line in ["accept 2", "move left tail"] { _ = enter(edit village, "bob", line) }
  expect enter(edit village, "cat", "accept 2") fails :stale_offer
  _ = enter(edit village, "bob", "move left tail")
  expect enter(edit village, "cat", "accept 2")
    .lines("cat")
    .has("oolo wobbles politely. That was only small talk.")
  expect village.body("ann").at(:crown) == :glow
  expect village.body("bob").at(:left) == :eye
  expect village.body("cat").at(:tail) == :hook
  expect village.crowd.body(:local(:oolo)).bundle([:crown, :left, :tail]).limbs
    == [:whip, :sail, none, none, none, :comb]
  expect village.water == 2
}

test "a chorus waits while the local's limbs differ, even in a socket that it doesn't name" {
  var village = ashore(["ann", "bob", "cat", "eve"])
  _ = enter(edit village, "ann", "chorus oolo ann crown, bob left, cat tail")
  _ = enter(edit village, "eve", "ask oolo right chest back")
  expect enter(edit village, "bob", "accept 1") fails :stale_offer
  _ = enter(edit village, "eve", "ask oolo right chest back")
  expect enter(edit village, "bob", "accept 1").lines("bob")
    == ["bob accepts offer 1. Yet to accept: cat."]
}

test "an accept doesn't carry over to another chorus, or to the next guest of that name" {
  var village = ashore(["ann", "bob", "cat"])
  before = copy village.crowd
  _ = enter(edit village, "ann", "offer bob left")
  _ = enter(edit village, "ann", "chorus mott ann back, bob left, cat crown")
  _ = enter(edit village, "cat", "accept 2")
  if each(true, false) {
    _ = play.depart(edit village, "cat")
    expect enter(edit village, "bob", "accept 2") fails :no_such_offer
    _ = play.arrive(edit village, "cat")
    _ = enter(edit village, "cat", "wear 3")
    expect enter(edit village, "bob", "accept 2") fails :no_such_offer
  }

  _ = enter(edit village, "ann", "chorus mott ann back, bob left, cat crown")
  expect enter(edit village, "bob", "accept 3").lines("bob")
    == ["bob accepts offer 3. Yet to accept: cat."]
  expect village.crowd == before
}

test "a voice sees the local's response if the chorus leaves them with a stalk" {
  var village = ashore(["ann", "bob"])
  _ = enter(edit village, "bob", "ask mott crown chest")
  _ = enter(edit village, "ann", "chorus zeb ann back, bob left")
  told = enter(edit village, "bob", "accept 1")
  expect told.lines("bob").has("zeb hurries off to toast the bells.")
    and told.lines("bob").has("You can see now.")
  expect village.body("bob").at(:left) == :glow and village.notes("bob").size == 1
  expect village.pearls(1) == 0 and village.pearls(2) == 0 and village.water == 3
}

test "a voice who gives away every stalk feels only their own new limbs" {
  var village = ashore(["ann", "bob"])
  _ = enter(edit village, "ann", "chorus mott ann back left, bob crown chest")
  expect enter(edit village, "bob", "accept 1").lines("bob")[..6] == [
    "bob and ann speak to mott:",
    "  bob gave  crown glow-stalk, chest eye-stalk",
    "  ann gave  left sail-fin, back hook-claw",
    "  you got  crown hook-claw, chest whip-fin",
    "You can't see what mott makes of it.",
    "You can no longer see: that takes a stalk.",
  ]
  expect village.notes("bob").is_empty() and village.notes("ann").size == 1
}

test "a voice who is blinded by a chorus still hears the gong, and is paid" {
  var village = ashore(["ann", "bob", "cat"])
  for line in ["ask mott crown", "move left chest"] { _ = enter(edit village, "bob", line) }
  for line in ["move left back", "chorus brill ann back, bob left crown"] {
    _ = enter(edit village, "ann", line)
  }

  expect enter(edit village, "bob", "accept 1").lines("bob")[3..] == [
    "  you got  crown sail-fin, left comb-claw",
    "You can't see what brill makes of it.",
    "You can no longer see: that takes a stalk.",
    "GONG! bob earns 2 pearls and ann earns 1 pearl for: tune the statues with embers.",
    "Tide [~~~.............] 13 exchanges left",
  ]
  expect enter(edit village, "bob", "me").lines("bob").last() == "You carry 2 pearls."
  expect village.notes("bob").is_empty()
}

test "a chorus may use a tide's last two exchanges, and strand a voice with their share" {
  var village = ashore(["ann", "bob"])
  idle(edit village, 14)
  _ = propose_a_chore(edit village)
  expect enter(edit village, "bob", "accept 1").lines("ann")[7..13] == [
    "GONG! bob earns 2 pearls and ann earns 1 pearl for: tune the statues with embers.",
    "Tide [~~~~~~~~~~~~~~~~] 0 exchanges left",
    "=== Tide 1 is over ===",
    "The sea pours into the square!",
    "  ann can't swim, is STRANDED, and loses 1 pearl.",
    "  bob swam home with 2 pearls.",
  ]
}

test "with one exchange left, a chorus can't be proposed or accepted" {
  var village = ashore(["ann", "bob", "cat"])
  idle(edit village, 14)
  line = each("chorus mott ann back, bob left", "chorus mott ann back, bob left, cat tail")
  _ = enter(edit village, "ann", line)
  _ = enter(edit village, "cat", "watch")
  expect enter(edit village, "bob", "accept 1") fails :too_late_for_chorus
  expect enter(edit village, "ann", line) fails :too_late_for_chorus
  expect enter(edit village, "ann", "ask mott tail").lines("ann").has("=== Tide 1 is over ===")
  expect village.offers_of("ann").is_empty()
}
