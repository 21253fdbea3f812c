// Trades between two guests, from the offer to the exchange.
import ./helpers { add_blind_guest, ashore, attempt, do_a_chore, enter, unseen }

test "a friend can give up a fin, but only by agreeing to" {
  var village = ashore(["ann", "bob"])
  _ = do_a_chore(edit village)
  told = enter(edit village, "ann", "offer bob back")
  expect told.lines("ann")
    == ["You make offer 1 to bob:", "  you'd give  back hook-claw", "  you'd get   back whip-fin"]
  expect told.lines("bob") == [
    "ann makes you an offer:",
    "  you'd give  back whip-fin",
    "  you'd get   back hook-claw",
    "To agree: accept 1",
  ]
  expect not told.guests().has("dan") and village.water == 1
  expect enter(edit village, each("ann", "dan"), "accept 1") fails :no_such_offer

  done = enter(edit village, "bob", "accept 1")
  expect done.text("ann").contains("You can swim now.")
  expect done.text("bob").contains("You can no longer swim")
  expect village.water == 2
  expect enter(edit village, "bob", "accept 1") fails :no_such_offer
}

test "a trade is shown as it happened, but only to its two sides and to those with a stalk" {
  var village = ashore(["ann", "bob"])
  add_blind_guest(edit village)
  village.arrive("eve")
  village.wear("eve", 4)
  _ = enter(edit village, "ann", "offer bob back right")
  told = enter(edit village, "bob", "accept 1")

  shown = [
    "ann speaks to bob:",
    "  given     right glow-stalk, back hook-claw",
    "  returned  right hook-claw, back whip-fin\n",
  ].join("\n")
  gauge = "Tide [~~..............] 14 exchanges left\n"
  expect told.text("ann") == "{shown}You can no longer peer: that takes two stalks.\n{gauge}"
  expect told.text("bob") == "{shown}You can no longer swim: that takes two fins.\n{gauge}"
  expect told.text("eve") == "{shown}{gauge}"
  expect told.text(each("dan", "cat")) == "{unseen}\n{gauge}"
  expect village.body("ann").limbs == [:whip, :sail, :hook, :eye, :whip, :hook]
  expect village.body("bob").limbs == [:glow, :sail, :glow, :eye, :hook, :hook]
}

test "a guest who can't see still feels their own trade" {
  var village = ashore(["ann", "bob"])
  add_blind_guest(edit village)
  (from, to, given, returned) =
    each(("cat", "ann", "comb-claw", "hook-claw"), ("ann", "cat", "hook-claw", "comb-claw"))
  expect enter(edit village, from, "offer {to} tail").lines("cat")[1..3]
    == ["  you'd give  tail comb-claw", "  you'd get   tail hook-claw"]
  expect enter(edit village, to, "accept 1").lines("cat")[..3]
    == ["{from} speaks to {to}:", "  given     tail {given}", "  returned  tail {returned}"]
}

test "a guest's list has the offers that they made or were made, each from their own side" {
  var village = ashore(["ann", "bob"])
  _ = enter(edit village, "ann", "offer bob back")
  _ = enter(edit village, "bob", "offer ann crown")
  expect enter(edit village, "ann", "offers").lines("ann") == [
    "Offer 1, from ann to bob:",
    "  you'd give  back hook-claw",
    "  you'd get   back whip-fin",
    "Yet to accept: bob.",
    "Offer 2, from bob to ann:",
    "  you'd give  crown whip-fin",
    "  you'd get   crown glow-stalk",
    "Yet to accept: ann.",
  ]
  told = enter(edit village, "dan", "offers")
  expect told.guests() == ["dan"] and told.lines("dan") == ["You have no open offers."]
  expect village.water == 0
}

test "an offer is only made to another visitor with a body" {
  var village = ashore(["ann", "bob"])
  to = each("ann", "dan", "mott", "nobody")
  expect enter(edit village, "ann", "offer {to} back") fails :no_such_visitor
  expect enter(edit village, "dan", "offer ann back") fails :no_body
}

test "an offer is no good once either side's limbs have moved" {
  var village = ashore(["ann", "bob"])
  _ = enter(edit village, "ann", "offer bob back")
  _ = enter(edit village, each("ann", "bob"), each("move back left", "ask zeb crown right"))
  expect enter(edit village, "bob", "accept 1") fails :stale_offer
}

test "an offer can be accepted once its limbs are put back, as its refusal says" {
  var village = ashore(["ann", "bob"])
  _ = enter(edit village, "ann", "offer bob back")
  _ = enter(edit village, "ann", "move back left")
  expect attempt(edit village, "bob", "accept 1").lines("bob") == [
    "Limbs have moved since that offer was made. Put them back to accept it, or its maker can type: renew",
  ]
  _ = enter(edit village, "ann", "move back left")
  expect enter(edit village, "bob", "accept 1").text("bob").starts_with("ann speaks to bob:")
}
