import ./crowd { Creature }
import ./helpers { ashore }
import ./limbs { Kind }
import ./village { Note }

// Every way to put 0 to size - 1 in order.
fn orderings(size: Int) -> List<List<Int>> {
  if size == 0 { return [[]] }
  var all = List<List<Int>>()
  for shorter in orderings(size - 1) {
    for at in 0..size {
      var longer = copy shorter
      longer.insert(at, size - 1)
      all.push(longer)
    }
  }

  all
}

// Whether only one language fits the notes. This works as a player would, from the notes alone.
fn settles_the_language(notes: [Note], ways: [List<Int>]) -> Bool {
  var fits = 0
  for socket_of_role in ways {
    var pairs = Set<(Kind, Word)>(), is_possible = true
    for note in notes {
      for role in 0..6 {
        match (note.given.limbs[socket_of_role[role]], note.meaning.words[role]) {
          (some(kind), some(word)) => _ = pairs.add((kind, word))
          (none, none) => {}
          else => is_possible = false
        }
      }
    }

    if not is_possible { continue }
    kinds = Set.of(pairs.map(pair => pair.0)).size
    words = Set.of(pairs.map(pair => pair.1)).size
    if kinds != pairs.size or words != pairs.size { continue }

    // The sixth word follows from the other five.
    fits += if pairs.size >= 5 { 1 } else { 2 }
  }

  fits == 1
}

test "a few conversations give a new village's language away" {
  ways = orderings(6)
  var needed = List<Int>()
  for seed in 0..300 {
    var village = ashore(["ann"], seed), watches = 0
    while not settles_the_language(village.notes("ann"), ways) {
      (_, talk) = village.watch("ann")
      expect talk.meaning.size() == 3 and talk.response is not :small_talk
      expect not village.board.wants(talk.meaning)
      watches += 1
      expect watches <= 6
    }

    needed.push(watches)
  }

  expect needed.count(watches => watches <= 4) >= 285
}

test "the locals leave the chores alone, however long they talk" (seed: Int) {
  var rng = random.new(seed), gossip = Gossip()
  tongue = Language.invent(edit rng)
  board = Board.post(edit rng)
  var crowd = Crowd.deal(edit rng)
  for _ in 0..100 {
    remark = gossip.next(edit rng, tongue, crowd, board)
    expect board.chores.all(chore => chore.request != remark.meaning)
    speaker = Creature.local(remark.speaker)
    if remark.move is some((from, to)) {
      expect crowd.body(speaker).can(:grip)
      crowd.rearrange(speaker, from, to)
    }

    expect tongue.meaning(crowd.body(speaker).bundle(remark.sockets)) == remark.meaning
    crowd.exchange(speaker, :local(remark.listener), remark.sockets)
  }
}
