fn seat_in(village: Name) -> Seat { Seat { village, name: "ann" } }

const missed = "You fell too far behind, and missed some news. Try: me, look, chores, notes\n\n"

test "a guest may fall 64 KB behind, and then misses all news until she has caught up" {
  var world = World { seed: 0 }, tx = Tx.for_test()
  seat = seat_in("mossy")
  world.join(edit tx, seat)
  _ = world.take_outbox(seat)
  for _ in 0..64 { world.pass_on(edit tx, seat, "x".repeat(1022)) }
  expect not world.outboxes.at(seat).is_full

  for _ in 0..2 { world.pass_on(edit tx, seat, "x") }
  expect world.take_outbox(seat)[65_536..] == missed
  world.pass_on(edit tx, seat, "y")
  expect world.take_outbox(seat) == "y\n\n"
}

test "a guest who is missing news is still answered, and is told where the gap is" {
  var world = World { seed: 0 }, tx = Tx.for_test()
  (ann, mal) = (seat_in("mossy"), Seat { village: "mossy", name: "mal" })
  for seat in [mal, ann] { world.join(edit tx, seat) }
  _ = world.take_outbox(ann)

  // Each of these is 512 bytes as it's sent.
  text = "x".repeat(504)
  for _ in 0..300 { world.run(edit tx, mal, :chat(text)) }
  world.run(edit tx, ann, :chat("stop"))
  world.run(edit tx, mal, :chat("no"))
  expect world.take_outbox(ann) == "{"<mal> {text}\n\n".repeat(128)}{missed}<ann> stop\n\n"
}

test "a guest's own answers cost her no news, and only they back her up" {
  var world = World { seed: 0 }, tx = Tx.for_test()
  seat = seat_in("mossy")
  world.join(edit tx, seat)
  _ = world.take_outbox(seat)
  for _ in 0..64 {
    expect not world.is_backed_up(seat)
    world.reply(seat, "x".repeat(1022))
    world.pass_on(edit tx, seat, "y".repeat(1022))
  }

  expect world.is_backed_up(seat) and not world.take_outbox(seat).contains(missed)
  expect not world.is_backed_up(seat)
}

// Such a village would have no guest to leave it, so it would never be forgotten.
test "a join that's refused founds no village" with Shared = new(0) {
  seat = Seat { village: "mossy", name: "mott" }
  expect shared_state.change(Shared, (state, tx) => state.join(edit tx, seat)) fails :name_taken
  expect shared_state.read(Shared, state => state.villages.size()) == 0
}

test "a village isn't deserted until its last guest has gone" {
  var world = World { seed: 0 }, tx = Tx.for_test()
  (ann, bob) = (seat_in("mossy"), Seat { village: "mossy", name: "bob" })
  for seat in [ann, bob] { world.join(edit tx, seat) }
  world.leave(edit tx, ann)
  expect world.deserted.pop_front() is none
  world.leave(edit tx, bob)
  expect world.deserted.pop_front() == "mossy"
  expect world.outboxes.size() == 0
}

test "a full server forgets the village that's been empty longest, and never one with a guest" {
  set_time_limit(120s)
  var world = World { seed: 0 }, tx = Tx.for_test()
  for i in 0..10_000 { world.join(edit tx, seat_in("v{i}")) }
  expect world.join(edit tx, seat_in("new")) fails :server_full

  tongue = world.villages.at("v5").language
  for village in ["v9", "v5", "v7"] { world.leave(edit tx, seat_in(village)) }
  world.join(edit tx, seat_in("v9"))
  world.join(edit tx, seat_in("new"))
  expect ["v9", "v5", "v7"].map(village => world.villages.has(village)) == [true, false, true]

  world.join(edit tx, seat_in("v5"))
  expect world.villages.at("v5").language == tongue
  expect world.join(edit tx, seat_in("v7")) fails :server_full
}
