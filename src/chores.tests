fn posted(seed: Int) -> Board {
  var rng = random.new(seed)
  Board.post(edit rng)
}

test "a board has six different requests, worth 19 pearls" (seed: Int) {
  board = posted(seed)
  expect board.chores.map(chore => chore.pearls()) == [2, 2, 3, 3, 4, 5]
  expect board.unpaid() == 19
  for chore in board.chores {
    expect chore.request.requested_deed() is not none
    expect board.chores.count(other => other.request == chore.request) == 1
    expect Word.all.count(word => chore.request.words.has(word)) == chore.pearls()
  }
}

test "a chore is done once, and only by its exact request" {
  var board = posted(0)
  request = board.chores[0].request
  var longer = copy request
  longer.words[Int(Role.time)] = request.word(:deed)

  expect board.complete(longer) is none
  expect board.complete(request) == Chore { request, is_done: true }
  expect board.complete(request) is none
  expect board.unpaid() == 17
}
