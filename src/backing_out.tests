// The ways in which a trade or a chorus ends without going through.
import ./helpers { ashore, attempt, enter, half_accepted }
import ./play

// ## Withdrawing and declining

test "both sides hear that an offer is withdrawn, and nobody else does" {
  var village = ashore(["ann", "bob"])
  _ = enter(edit village, "ann", "offer bob back")
  expect enter(edit village, "bob", "withdraw") fails :not_the_maker([1])
  expect enter(edit village, "dan", "withdraw") fails :no_such_offer
  told = enter(edit village, "ann", each("withdraw", "decline 1"))
  expect told.guests() == ["ann", "bob"]
  for name in told.guests() { expect told.lines(name) == ["Offer 1 is withdrawn."] }
}

test "only a party to an offer can decline it, and both sides are told" {
  var village = ashore(["ann", "bob"])
  _ = enter(edit village, "ann", "offer bob back")
  _ = enter(edit village, "bob", "offer ann left")
  expect enter(edit village, "dan", "decline 1") fails :no_such_offer
  told = enter(edit village, "bob", "decline 1")
  expect told.guests() == ["ann", "bob"]
  for name in told.guests() { expect told.lines(name) == ["bob declines offer 1."] }
  expect enter(edit village, "bob", each("accept 1", "decline 1")) fails :no_such_offer
  expect village.water == 0
  expect enter(edit village, "ann", "accept 2").text("ann").starts_with("bob speaks to ann:")
}

test "every voice hears that a chorus is withdrawn or declined, and nobody else does" {
  var village = ashore(["ann", "bob", "cat", "eve"])
  _ = enter(edit village, "ann", "chorus oolo ann crown, bob left, cat tail")
  expect enter(edit village, each("dan", "eve"), "decline 1") fails :no_such_offer
  expect enter(edit village, "eve", "withdraw") fails :no_such_offer
  expect enter(edit village, "bob", "withdraw") fails :not_the_maker([1])
  (name, line, news) = each(
    ("ann", "withdraw", "Offer 1 is withdrawn."),
    ("ann", "decline 1", "Offer 1 is withdrawn."),
    ("cat", "decline 1", "cat declines offer 1."),
  )
  told = enter(edit village, name, line)
  expect told.guests() == ["ann", "bob", "cat"]
  for voice in told.guests() { expect told.lines(voice) == [news] }
  expect village.offers_of("bob").is_empty()
}

test "a voice who types withdraw is pointed to decline, and a maker's decline withdraws" {
  var village = half_accepted("chorus oolo ann left, bob crown, cat tail")
  _ = enter(edit village, "cat", "offer bob tail")
  listed = enter(edit village, "bob", "offers")
  expect attempt(edit village, "bob", "withdraw").lines("bob")[0]
    == "You have no offer of your own. To back out of another's, type: decline 1 or decline 2"
  expect enter(edit village, "bob", "offers") == listed

  _ = enter(edit village, "ann", "renew")
  expect attempt(edit village, "bob", "withdraw")
    .lines("bob")[0]
    .ends_with("type: decline 2 or decline 3")

  told = enter(edit village, "ann", each("decline 1", "decline 3"))
  for name in ["ann", "bob", "cat"] { expect told.lines(name) == ["Offer 3 is withdrawn."] }
  expect told.guests().size == 3
  expect enter(edit village, "cat", "accept 3") fails :no_such_offer
  expect village.can("ann", :swim) and village.offers_of("bob").map(offer => offer.number) == [2]
  expect enter(edit village, "ann", "withdraw") fails :no_such_offer
}

test "a chorus can be declined by a number that it had before, but not accepted" {
  var village = half_accepted("chorus oolo ann crown, bob left, cat tail")
  _ = enter(edit village, "ann", "renew")
  _ = enter(edit village, "cat", "offer ann tail")
  _ = enter(edit village, "ann", "renew")
  before = copy village
  expect enter(edit village, "bob", "decline 3") fails :no_such_offer
  expect enter(edit village, "cat", "accept 2") fails :no_such_offer
  expect village.offers_of("ann") == before.offers_of("ann")

  told = enter(edit village, "bob", each("decline 1", "decline 2"))
  for name in ["ann", "bob", "cat"] { expect told.lines(name) == ["bob declines offer 4."] }
  expect told.guests().size == 3
  expect enter(edit village, "cat", "accept 4") fails :no_such_offer
  expect village.offers_of("ann").map(offer => offer.number) == [3]
  expect village.can("bob", :swim) and village.water == 0
}

// ## Replacing

test "both sides of a trade are first told that it's been replaced, and nobody else is" {
  var village = ashore(["ann", "bob", "cat"])
  _ = enter(edit village, "ann", "offer bob left")
  listed = village.offers_of("bob")
  expect enter(edit village, "ann", "offer zed left") fails :no_such_visitor
  expect village.offers_of("bob") == listed

  told = enter(edit village, "ann", "offer cat left")
  expect told.guests().size == 3 and told.lines("bob") == ["Offer 1 is withdrawn."]
  expect told.lines("ann")[..2] == ["Offer 1 is withdrawn.", "You make offer 2 to cat:"]
  expect told.lines("cat")[0] == "ann makes you an offer:" and told.lines("cat").size == 4
}

test "every voice is first told that a chorus has been replaced, and no accept carries over" {
  var village = ashore(["ann", "bob", "cat"])
  _ = enter(edit village, "ann", "chorus oolo ann left, bob crown, cat tail")
  _ = enter(edit village, "bob", "accept 1")
  told = enter(edit village, "ann", "chorus mott ann left, bob crown")
  expect told.guests().size == 3 and told.lines("cat") == ["Offer 1 is withdrawn."]
  for name in ["ann", "bob"] {
    expect told.lines(name)[..2]
      == ["Offer 1 is withdrawn.", "Offer 2, from ann, is a chorus to mott:"]
    expect told.lines(name).has("Yet to accept: bob.")
  }

  expect enter(edit village, "bob", "decline 1") fails :no_such_offer
  expect village.offers_of("bob").map(offer => offer.number) == [2]
}

test "a withdrawal is a message of its own, before the terms that replace it" {
  var village = ashore(["ann", "bob", "cat"])
  first = enter(edit village, "ann", "offer bob left")
  var told = enter(edit village, "ann", "offer bob left")
  expect told.messages("bob")
    == ["Offer 1 is withdrawn.", first.messages("bob")[0].replace("accept 1", "accept 2")]
  expect told.lines("bob").last() == "To agree: accept 2"
  expect told.messages("ann")
    == ["Offer 1 is withdrawn.", first.messages("ann")[0].replace("offer 1", "offer 2")]

  told = enter(edit village, "ann", "chorus mott ann back, cat crown")
  expect told.messages("bob") == ["Offer 2 is withdrawn."]
  expect told.messages("cat") is [terms] and terms.starts_with("Offer 3, from ann, is a chorus")
  expect told.messages("ann") is ["Offer 2 is withdrawn.", terms] and terms.starts_with("Offer 3, ")

  told = enter(edit village, "ann", "offer bob tail")
  expect told.messages("cat") == ["Offer 3 is withdrawn."]
  expect told.messages("bob") is [terms] and terms.ends_with("To agree: accept 4")
  expect told.messages("ann") is ["Offer 3 is withdrawn.", terms]
    and terms.starts_with("You make offer 4 to bob:")
}

test "an offer that replaces another has none of its numbers, and 100 renewals of its own" {
  var village = ashore(["ann", "bob", "cat"])
  _ = enter(edit village, "ann", "offer bob left")
  for _ in 0..100 { _ = enter(edit village, "ann", "renew") }
  _ = enter(edit village, "ann", each("offer bob left", "chorus oolo ann crown, bob left"))
  for _ in 0..100 { _ = enter(edit village, "ann", "renew") }
  for number in 1..=101 {
    expect enter(edit village, "bob", "decline {number}") fails :no_such_offer
  }

  expect enter(edit village, "bob", "decline 102").lines("ann") == ["bob declines offer 202."]
}

// ## Leaving, and the turn of the tide

test "an offer ends when it's replaced or withdrawn, or its maker goes home" {
  var village = ashore(["ann", "bob"])
  _ = enter(edit village, "ann", "offer bob back")
  _ = enter(edit village, "ann", each("offer bob left", "withdraw", "home"))
  expect enter(edit village, "bob", "accept 1") fails :no_such_offer
}

test "an offer doesn't bind the next guest of the same name" {
  var village = ashore(["ann", "bob"])
  _ = enter(edit village, "ann", "offer bob back")
  (name, number) = each(("ann", 1), ("bob", 2))
  _ = play.depart(edit village, name)
  _ = play.arrive(edit village, name)
  _ = enter(edit village, name, "wear {number}")
  expect enter(edit village, "bob", "accept 1") fails :no_such_offer
}

test "an offer doesn't outlast its tide, and its number isn't used again" {
  var village = ashore(["ann", "bob"])
  _ = enter(edit village, "ann", "offer bob back")
  for _ in 0..16 { _ = enter(edit village, "ann", "watch") }
  _ = enter(edit village, "ann", "wear 1")
  _ = enter(edit village, "bob", "wear 2")
  expect enter(edit village, "bob", "accept 1") fails :no_such_offer
  expect enter(edit village, "ann", "offer bob left").text("bob").ends_with("accept 2\n")
}

test "a chorus ends when it's replaced, or any voice goes home or disconnects" {
  var village = ashore(["ann", "bob", "cat", "eve"])
  _ = enter(edit village, "ann", "chorus oolo ann crown, bob left, cat tail")
  name = each("ann", "cat", "eve")
  has_ended = match each("home", "disconnect", "offer") {
    "home" => {
      _ = enter(edit village, name, "home")
      name != "eve"
    }
    "disconnect" => {
      _ = play.depart(edit village, name)
      name != "eve"
    }
    else => {
      _ = enter(edit village, name, "offer bob tail")
      name == "ann"
    }
  }

  expect village.offers_of("bob").all(offer => offer.number != 1) == has_ended
}
