fn seat_in(village: Name) -> Seat { Seat { village, name: "ann" } }

test "a full server forgets the village that's been empty longest, and never one with a guest" {
  set_time_limit(120s)
  var world = World { seed: 0 }, tx = Tx.for_test()
  for i in 0..max_villages { world.join(edit tx, seat_in("v{i}")) }
  expect world.join(edit tx, seat_in("new")) fails :server_full

  tongue = world.villages.at("v5").language
  for village in ["v9", "v5", "v7"] { world.leave(edit tx, seat_in(village)) }
  world.join(edit tx, seat_in("v9"))
  world.join(edit tx, seat_in("new"))
  expect ["v9", "v5", "v7"].map(village => world.villages.has(village)) == [true, false, true]

  world.join(edit tx, seat_in("v5"))
  expect world.villages.at("v5").language == tongue
  expect world.join(edit tx, seat_in("v7")) fails :server_full
}
