// Renewing an offer, in the village mossy with the default seed.
import ./helpers { ashore, attempt, enter, half_accepted, idle }
import ./names { Name }

const renews: Text = "ann renews an offer, under a new number."

test "a chorus that was proposed before its limbs were in place is renewed, and spoken" {
  var village = ashore(["ann", "bob", "cat"])
  for line in ["chorus mott ann back, bob left crown", "move left back"] {
    _ = enter(edit village, "ann", line)
  }

  for line in ["move left chest", "move crown right"] { _ = enter(edit village, "bob", line) }
  expect attempt(edit village, "bob", "accept 1")
    .lines("bob")[0]
    .ends_with("its maker can type: renew")

  before = copy village.crowd
  told = enter(edit village, "ann", "renew")
  parts: List<Text> = [
    renews,
    "Offer 2, from ann, is a chorus to mott:",
    "  bob would give  crown hook-claw, left eye-stalk",
    "  ann would give  back sail-fin",
  ]
  expect told.lines("ann")
    == parts + [
      "  you'd get  back hook-claw",
      "You could no longer swim: that takes two fins.",
      "Yet to accept: bob.",
    ]
  expect told.lines("bob")
    == parts + [
      "  you'd get  crown hook-claw, left eye-stalk",
      "Yet to accept: bob.",
      "To agree: accept 2",
    ]
  expect told.guests().size == 2 and village.crowd == before and village.water == 0

  expect enter(edit village, "bob", "accept 2")
    .lines("bob")
    .has("mott hurries off to tune the statues with embers.")
  expect village.pearls(1) == 1 and village.pearls(2) == 2 and village.water == 2
}

test "a renewed trade shows its two sides the limbs as they are now, under a new number" {
  var village = ashore(["ann", "bob", "cat"])
  _ = enter(edit village, "ann", "offer bob right")
  _ = enter(edit village, "bob", "move right back")
  told = enter(edit village, "ann", "renew")
  expect told.lines("ann") == [
    renews,
    "Offer 2, from ann to bob:",
    "  you'd give  right glow-stalk",
    "  you'd get   right whip-fin",
    "Yet to accept: bob.",
  ]
  listed: List<Text> = [
    "Offer 2, from ann to bob:",
    "  you'd give  right whip-fin",
    "  you'd get   right glow-stalk",
    "Yet to accept: bob.",
  ]
  expect told.lines("bob") == [renews] + listed + ["To agree: accept 2"] and told.guests().size == 2
  expect enter(edit village, "bob", "offers").lines("bob") == listed

  // He hadn't agreed to give a fin when he was shown that number.
  expect enter(edit village, "bob", "accept 1") fails :no_such_offer
  expect enter(edit village, "bob", "accept 2")
    .lines("bob")
    .has("You can no longer swim: that takes two fins.")
  expect village.water == 1
}

test "a renewed chorus has the local's limbs as they are now" {
  var village = ashore(["ann", "bob", "cat"])
  expect enter(edit village, "ann", "chorus mott ann back, bob left").lines("bob")[3..6] == [
    "  you'd get  left eye-stalk",
    "You could no longer swim: that takes two fins.",
    "Yet to accept: bob.",
  ]
  _ = enter(edit village, "cat", "ask mott left")
  expect enter(edit village, "ann", "renew").lines("bob")[4..]
    == ["  you'd get  left whip-fin", "Yet to accept: bob.", "To agree: accept 2"]
  expect village.water == 1
}

test "a guest can only renew an open offer of their own, and no other changes" {
  var village = ashore(["ann", "bob", "cat"])
  expect enter(edit village, each("ann", "dan"), "renew") fails :nothing_to_renew
  _ = enter(edit village, "ann", "offer bob left")
  expect enter(edit village, "bob", "renew") fails :nothing_to_renew
  expect enter(edit village, "ann", "renew 1") fails :usage("renew")

  _ = enter(edit village, "cat", "offer bob tail")
  cats = village.offers_of("cat")
  expect enter(edit village, "ann", "renew").lines("ann")[1] == "Offer 3, from ann to bob:"
  expect village.offers_of("cat") == cats and cats.map(offer => offer.number) == [2]
  _ = enter(edit village, "ann", "withdraw")
  expect enter(edit village, "ann", "renew") fails :nothing_to_renew
}

test "with one exchange left, a trade can be renewed, but not a chorus" {
  var village = ashore(["ann", "bob", "cat"])
  idle(edit village, 14)
  _ = enter(edit village, "ann", "chorus mott ann back, bob left")
  _ = enter(edit village, "bob", "offer cat tail")
  _ = enter(edit village, "ann", "renew")
  _ = enter(edit village, "cat", "watch")
  listed = enter(edit village, "ann", "offers")
  expect enter(edit village, "ann", "renew") fails :too_late_for_chorus
  expect enter(edit village, "ann", "offers") == listed
  expect enter(edit village, "bob", "renew").lines("cat").last() == "To agree: accept 4"
  expect village.water == 15
}

test "a voice who can't see is shown none of the local's limbs by a renewal" {
  var village = ashore(["ann", "bob"])
  _ = enter(edit village, "bob", "chorus zeb ann back, bob left")
  _ = enter(edit village, "bob", "ask mott crown chest")
  expect enter(edit village, "bob", "renew").lines("bob")[2..] == [
    "  bob would give  left sail-fin",
    "  ann would give  back hook-claw",
    "You can't see what you'd get.",
    "Yet to accept: ann.",
  ]
}

test "a voice doesn't accept again when only a limb outside the chorus has moved" {
  var village = half_accepted("chorus oolo ann crown, bob left, cat tail")
  _ = enter(edit village, "cat", "move crown chest")
  expect enter(edit village, "cat", "accept 1") fails :stale_offer
  told = enter(edit village, "ann", "renew")
  expect told.guests().size == 3 and told.lines("ann").last() == "Yet to accept: cat."
  expect told.lines("bob").last() == "Yet to accept: cat."
  expect told.lines("cat").last_items(2) == ["Yet to accept: cat.", "To agree: accept 2"]

  expect enter(edit village, "bob", "accept 2") fails :already_accepted
  expect enter(edit village, "cat", "accept 2")
    .lines("cat")
    .has("oolo wobbles politely. That was only small talk.")
  expect village.body("ann").at(:crown) == :glow and village.body("bob").at(:left) == :eye
  expect village.body("cat").at(:tail) == :hook and village.water == 2
}

test "an accept stands only while the sentence, and what its voice would get, are the same" {
  (name, line, does_stand) = each<(Name, Str, Bool)>(
    ("bob", "me", true),
    ("bob", "move crown tail", true),
    ("eve", "ask oolo right chest back", true),
    ("eve", "ask oolo crown tail", true),  // Only ann and cat would get something else.
    ("eve", "ask oolo left", false),
    ("ann", "move crown tail", false),
    ("bob", "move left tail", false),
    ("cat", "move crown tail", false),
  )
  var village = half_accepted("chorus oolo ann crown, bob left, cat tail")
  before = copy village.crowd
  _ = enter(edit village, name, line)
  expect (village.crowd == before) == (line == "me")
  expect enter(edit village, "ann", "renew").lines("ann").last()
    == if does_stand { "Yet to accept: cat." } else { "Yet to accept: bob, cat." }

  moved = copy village.crowd
  _ = enter(edit village, "cat", "accept 2")
  expect (village.crowd != moved) == does_stand
}

test "an accept lapses if the same swap would now cost its voice an ability" {
  var village = half_accepted("chorus mott ann back, bob crown, cat tail")
  _ = enter(edit village, "bob", "ask oolo chest")  // That leaves him just the stalk in his crown.
  expect enter(edit village, "ann", "renew").lines("bob").last_items(3) == [
    "You could no longer see: that takes a stalk.",
    "Yet to accept: bob, cat.",
    "To agree: accept 2",
  ]
}

test "an accept stands if the same swap would now cost its voice less" {
  var village = half_accepted("chorus oolo ann crown, bob left, cat tail")
  expect enter(edit village, "bob", "offers")
    .lines("bob")
    .has("You could no longer swim: that takes two fins.")
  _ = enter(edit village, "bob", "ask brill crown")  // That's a third fin.
  expect enter(edit village, "ann", "renew").lines("bob").last_items(2)
    == ["  you'd get  left eye-stalk", "Yet to accept: cat."]
}

test "an accept that has lapsed doesn't come back with the limbs" {
  var village = half_accepted("chorus oolo ann crown, bob left, cat tail")
  for line in ["move crown tail", "renew", "move crown tail"] {
    _ = enter(edit village, "ann", line)
  }

  expect enter(edit village, "ann", "renew").lines("bob").last() == "To agree: accept 3"
}

test "an offer's 101st renewal is refused, and it can still be declined by any number" {
  var village = ashore(["ann", "bob", "cat"])
  _ = enter(edit village, "ann", each("offer bob left", "chorus oolo ann crown, bob left"))
  for _ in 0..100 { _ = enter(edit village, "ann", "renew") }
  listed = village.offers_of("bob")
  expect attempt(edit village, "ann", "renew").lines("ann")[0]
    == "An offer can be renewed only 100 times. Make it again, with offer or chorus."
  expect village.offers_of("bob") == listed
  expect enter(edit village, "bob", "decline {each(1, 50, 101)}").lines("ann")
    == ["bob declines offer 101."]
}

test "a command with several reasons to be refused is always given the same one" {
  var village = ashore(["ann", "bob", "cat"])
  idle(edit village, 14)
  _ = enter(edit village, "ann", "chorus oolo ann crown, bob left, cat tail")
  _ = enter(edit village, "bob", "accept 1")
  for _ in 0..100 { _ = enter(edit village, "ann", "renew") }
  _ = enter(edit village, "cat", "ask oolo tail")

  too_late = "A chorus uses two exchanges, and only one is left."
  refusals: [(Name, Str, Str); 4] = [
    ("ann", "renew", too_late),
    ("cat", "accept 101", too_late),
    ("bob", "accept 101", "You've accepted that already."),
    (
      "ann",
      "chorus oolo ann crown, zed left",
      "Every voice must be wearing a body, and zed isn't.",
    ),
  ]
  for (name, line, reason) in refusals {
    told = attempt(edit village, name, line)
    expect told.guests() == [name] and told.lines(name) == [reason]
  }

  declined = enter(edit village, "bob", "decline 1")
  for name in ["ann", "bob", "cat"] { expect declined.lines(name) == ["bob declines offer 101."] }
}
