import ./english

fn posted(seed: Int) -> Board {
  var rng = random.new(seed)
  Board.post(edit rng)
}

test "a board has six different requests, worth 19 pearls" (seed: Int) {
  board = posted(seed)
  expect board.chores.map(chore => chore.pearls()) == [2, 2, 3, 3, 4, 5]
  expect board.unpaid() == 19
  for chore in board.chores {
    expect chore.request.requested_deed() is not none
    expect board.chores.count(other => other.request == chore.request) == 1
    expect Word.all.count(word => chore.request.words.has(word)) == chore.pearls()
  }
}

test "a chore is done once, and only by its exact request" {
  var board = posted(0)
  request = board.chores[0].request
  var longer = copy request
  longer.words[Int(Role.time)] = request.word(:deed)

  expect board.complete(longer, 1) is none
  expect board.complete(request, 1) == Chore { request, is_done: true }
  expect board.complete(request, 1) is none
  expect board.unpaid() == 17
}

test "great chores are posted once, after the six, and each uses every role and word" (seed: Int) {
  var board = posted(seed), rng = random.new(seed)
  count = each(1..=5)
  board.update_great_chores(edit rng, 1, count)
  expect board.chores == posted(seed).chores

  for wearers in [2, 2, 4, 1, 3] { board.update_great_chores(edit rng, wearers, count) }
  expect board.chores.size == 6 + count and board.chores[..6] == posted(seed).chores
  expect board.voices == 4 and board.unpaid() == 19 + 12 * count
  for chore in board.chores[6..] {
    expect Word.all.all(word => chore.request.words.has(word))
    expect board.chores.count(other => other.request == chore.request) == 1
  }
}

// Five of the 720 clash about once in 70 boards, so this has dozens that are drawn again.
test "no two great chores are the same" {
  for seed in 0..2000 {
    var board = posted(0), rng = random.new(seed)
    board.update_great_chores(edit rng, 2, 5)
    expect Set.of(board.chores.map(chore => english.gloss(chore.request))).size == 11
  }
}
