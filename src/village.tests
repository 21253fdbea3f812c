import ./helpers { ashore, attempt, enter }
import ./language { Role, Word }

test "a village depends on its seed and its name" {
  expect Village(1, "mossy").crowd == Village(1, "mossy").crowd
  expect Village(1, "mossy").crowd != Village(2, "mossy").crowd
  expect Village(1, "mossy").crowd != Village(1, "sandy").crowd
}

test "the boat holds twelve, and none of them can pass for a local" {
  var village = Village(0, "mossy")
  expect village.arrive("mott") fails :name_taken
  for i in 0..12 { village.arrive("v{i}") }
  expect village.arrive("late") fails :village_full
}

test "a body has one wearer, and is left as it was for the next" {
  var village = ashore(["ann", "bob"])
  village.arrive("cat")
  expect village.wear("ann", 3) fails :has_body
  expect village.wear("cat", 1) fails :body_taken
  expect village.rearrange("cat", :left, :tail) fails :no_body

  village.rearrange("ann", :left, :tail)
  body = village.body("ann")
  village.depart("ann")
  village.wear("cat", 1)
  expect village.body("cat") == body
}

fn Village.sockets_for(self, roles: [Role]) -> List<Socket> {
  roles.map(role => @language.socket_for(role))
}

test "a local obeys if it can with the limbs that it has just been lent" {
  var obeyed = 0, lent = 0, unable = 0
  for seed in 0..200 {
    var village = ashore(["ann", "bob"], seed)
    before = village.crowd.body(:local(:mott))
    talk = village.ask("ann", :mott, village.sockets_for([:deed, :thing]))
    deed = talk.meaning.word(:deed) else panic("there's a deed")
    if village.crowd.body(:local(:mott)).can(deed.takes) {
      expect talk.response == :obeys
      obeyed += 1
      if not before.can(deed.takes) { lent += 1 }
    } else {
      expect talk.response == :unable(deed.takes)
      unable += 1
    }
  }

  expect obeyed > lent > 0 and unable > 0
}

test "small talk swaps limbs, but teaches nothing" {
  var village = ashore(["ann", "bob"])
  sockets = village.sockets_for([:deed, :tool, :time])
  motts = village.crowd.body(:local(:mott)).bundle(sockets)
  expect village.ask("ann", :mott, sockets).response == :small_talk
  expect village.body("ann").bundle(sockets) == motts
  expect village.notes("ann") == []
}

test "only a request gives any of the language away" (seed: Int) {
  lines = [
    "look",
    "chores",
    "move left tail",
    "offer bob back left crown",
    "offers",
    "chorus mott ann back, bob left crown",
    "offers",
    "renew",
    "accept 1",
    "withdraw",
    "ask mott back",
    "notes",
    "me",
    "wear 3",
    "home",
    "look",
  ]
  var village = ashore(["ann", "bob"])
  var other = Village { ..village, language: Village(seed, "sandy").language }
  for line in lines {
    expect attempt(edit other, "ann", line) == attempt(edit village, "ann", line)
  }
}

test "a guest keeps notes of the last thirty different requests, by when each was last seen" {
  var village = ashore(["ann", "bob"]), seen = List<Note>()
  var rng = random.new(each(1..=30))
  for _ in 0..120 {
    roles: [Role; 3] = [:deed, :thing, Role.all[rng.between(2, 5)]]
    talk = village.ask("ann", Local.all[rng.below(5)], village.sockets_for(roles))
    seen.push(Note { given: talk.given, meaning: talk.meaning })
  }

  last_sightings =
    List.filled_by(seen.size, at => at).filter(at => not seen[at + 1..].has(seen[at]))
  expect 30 < last_sightings.size < seen.size
  expect village.notes("bob") == last_sightings.last_items(30).map(at => seen[at])
}

// Moves the guest's own limbs into place for a request, if it has them all.
fn Village.prepare(edit self, name: Name, request: Sentence) -> List<Socket>? {
  var sockets = List<Socket>()
  for role in Role.all {
    word = request.word(role) else continue
    body = @body(name)
    from = try Socket.all.first_where(
      socket => not sockets.has(socket) and @language.word_for(body.at(socket)) == word
    )
    @rearrange(name, from, @language.socket_for(role))
    sockets.push(@language.socket_for(role))
  }

  sockets
}

test "only the chore that clears the board is called the last" {
  var village = ashore(["ann", "bob"])
  left_over = each<Int?>(none, 0, 6)  // The seventh is the great chore.
  for index, chore in copy village.board.chores {
    if index != left_over and index != 2 { _ = village.board.complete(chore.request, 2) }
  }

  _ = village.prepare("ann", village.board.chores[2].request)
  told = enter(edit village, "ann", "ask mott back left crown").text("ann")
  expect told.contains("GONG!")
  expect told.contains("That was the last chore!") == (left_over is none)
}

test "a chore pays its speaker once, and only if the helper is able" {
  var paid = 0, unpaid = 0
  for seed in 0..100 {
    var village = ashore(["ann", "bob"], seed)
    request = village.board.chores[2].request
    sockets = village.prepare("ann", request) else continue
    talk = village.ask("ann", :zeb, sockets)
    expect talk.meaning == request
    if talk.response is not :obeys {
      expect village.pearls(1) == 0 and village.board.wants(request)
      unpaid += 1
      continue
    }

    // The same exchange again takes the limbs back, and a third repeats the request.
    expect village.pearls(1) == 3 and not village.board.wants(request)
    back = village.ask("ann", :zeb, sockets)
    again = village.ask("ann", :zeb, sockets)
    expect again.meaning == request and again.response == :obeys and again.chore is none
    expect village.pearls(1) == 3 + (back.chore?.pearls() else 0)
    expect village.pearls(2) == 0
    paid += 1
  }

  expect paid > 0 and unpaid > 0
}
