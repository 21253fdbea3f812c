// Choruses as their players meet them, in the village mossy with the default seed.
import ./command
import ./names { Name }
import ./play
import ./village { Village }

// These guests wear bodies 1, 2 and so on, and dan is in the boat.
pub fn ashore(names: [Name]) -> Village {
  var village = Village(0, "mossy")
  village.arrive("dan")
  for index, name in names {
    village.arrive(name)
    village.wear(name, index + 1)
  }

  village
}

// Runs a line that `name` typed, and returns the lines that each guest was told.
pub fn enter(edit village: Village, name: Name, line: Str) -> Map<Text, List<Text>> {
  :play(order) = command.parse(line) else panic("that isn't a village's command")
  var told = Map<Text, List<Text>>()
  for message in play.run(edit village, name, order) {
    expect not message.text.contains("\n\n")
    for text in message.text.lines() { told.get_or_insert(message.to, []).push(text) }
  }

  told
}

// Has ann propose that she and bob ask mott to tune the statues with embers.
fn propose_a_chore(edit village: Village) -> Map<Text, List<Text>> {
  _ = enter(edit village, "ann", "move left back")
  for line in ["move left chest", "move crown right"] { _ = enter(edit village, "bob", line) }
  enter(edit village, "ann", "chorus mott ann back, bob left crown")
}

test "each voice is shown who would give what, and what they'd get and lose" {
  var village = ashore(["ann", "bob", "cat"])
  told = propose_a_chore(edit village)
  parts: List<Text> = [
    "Offer 1, from ann, is a chorus to mott:",
    "  bob would give  crown hook-claw, left eye-stalk",
    "  ann would give  back sail-fin",
  ]
  expect told["ann"]
    == parts + [
      "  you'd get  back hook-claw",
      "You could no longer swim: that takes two fins.",
      "Yet to accept: bob.",
    ]
  expect told["bob"]
    == parts + [
      "  you'd get  crown hook-claw, left eye-stalk",
      "Yet to accept: bob.",
      "To agree: accept 1",
    ]
  expect told.size == 2 and village.water == 0
  expect village.body("ann").at(:back) == :sail
  expect enter(edit village, "ann", "offers")["ann"] == told["ann"]
  expect enter(edit village, "cat", "offers")["cat"] == ["You have no open offers."]
}

test "a chorus that's refused leaves the proposer's offer standing" {
  var village = ashore(["ann", "bob", "cat"])
  _ = enter(edit village, "ann", "offer bob left")
  expect enter(edit village, "ann", "chorus mott ann back") fails :too_few_voices
  expect enter(edit village, "ann", "chorus mott ann back, bob back") fails :repeated_socket
  expect enter(edit village, "ann", "chorus mott ann back, ann left") fails :repeated_voice
  expect enter(edit village, "ann", "chorus mott ann back, bob") fails :silent_voice("bob")
  expect enter(edit village, "ann", "chorus mott ann back, dan left") fails :absent_voice("dan")
  expect enter(edit village, "ann", "chorus mott ann back, zeb left") fails :absent_voice("zeb")
  expect enter(edit village, "ann", "chorus mott bob back, cat left") fails :not_a_voice
  expect enter(edit village, "dan", "chorus mott dan back, cat left") fails :no_body
  expect enter(edit village, "ann", "decline 1") fails :no_such_offer
  expect enter(edit village, "bob", "offers")["bob"][0] == "Offer 1, from ann to bob:"

  told = enter(edit village, "ann", "chorus mott ann back, bob left, cat crown")
  expect told["cat"][0] == "Offer 2, from ann, is a chorus to mott:"
  expect enter(edit village, "bob", "accept 1") fails :no_such_offer
}

test "every voice hears that a chorus is withdrawn or declined, and nobody else does" {
  var village = ashore(["ann", "bob", "cat", "eve"])
  _ = enter(edit village, "ann", "chorus oolo ann crown, bob left, cat tail")
  expect enter(edit village, each("ann", "dan", "eve"), "decline 1") fails :no_such_offer
  expect enter(edit village, "bob", "withdraw") fails :no_such_offer
  (name, line, news) = each(
    ("ann", "withdraw", "Offer 1 is withdrawn."),
    ("cat", "decline 1", "cat declines offer 1."),
  )
  told = enter(edit village, name, line)
  expect told.keys().sorted() == ["ann", "bob", "cat"] and told.all((_, lines) => lines == [news])
  expect village.offers_of("bob").is_empty()
}

test "a chorus ends when it's replaced, or any voice goes home or disconnects" {
  var village = ashore(["ann", "bob", "cat", "eve"])
  _ = enter(edit village, "ann", "chorus oolo ann crown, bob left, cat tail")
  name = each("ann", "cat", "eve")
  has_ended = match each("home", "disconnect", "offer") {
    "home" => {
      _ = enter(edit village, name, "home")
      name != "eve"
    }
    "disconnect" => {
      _ = play.depart(edit village, name)
      name != "eve"
    }
    else => {
      _ = enter(edit village, name, "offer bob tail")
      name == "ann"
    }
  }

  expect village.offers_of("bob").all(offer => offer.number != 1) == has_ended
}

test "a voice who can't see is shown none of the local's limbs" {
  var village = ashore(["ann", "bob"])
  _ = enter(edit village, "bob", "ask mott crown chest")
  told = enter(edit village, "ann", "chorus zeb ann back, bob left")
  parts: List<Text> = [
    "Offer 1, from ann, is a chorus to zeb:",
    "  bob would give  left sail-fin",
    "  ann would give  back hook-claw",
  ]
  expect told["ann"] == parts + ["  you'd get  back comb-claw", "Yet to accept: bob."]
  blind = parts + ["You can't see what you'd get.", "Yet to accept: bob."]
  expect told["bob"] == blind + ["To agree: accept 1"]
  expect enter(edit village, "bob", "offers")["bob"] == blind
}
