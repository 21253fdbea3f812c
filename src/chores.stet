// The board of jobs that the village wants done.
import random
import ./language { Role, Sentence, Word }

const chore_sizes = [2, 2, 3, 3, 4, 5]

pub data Chore { request: Sentence, is_done: Bool = false }

// A great chore has all six roles, and an ordinary one never does.
pub fn Chore.is_great(self) -> Bool { @request.size() == Role.all.size }

// A chore pays a pearl for each word that it takes to ask for it, and a great one pays two.
pub fn Chore.pearls(self) -> Int {
  spec words = Role.all.count(role => @request.word(role) is not none)

  claim result == if words == 6 { 12 } else { words }

  @share(@request.size())
}

// What a speaker earns for giving this many of its words.
pub fn Chore.share(self, words: Int) -> Int {
  if @is_great() { 2 * words } else { words }
}

pub type Board {
  pub readonly chores: List<Chore>,
  pub readonly voices: Int = 0,  // the most guests who have worn bodies at once in this tide
}
  // No request is posted twice, so one that has been paid for is no longer wanted.
  claim every i in 0..@chores.size {
    every j in 0..i { @chores[i].request != @chores[j].request }
  }

  // A guest who plays alone has no great chores.
  claim every chore in @chores { @voices >= 2 or chore.request.size() < 6 }

pub fn Board.post(edit rng: random.Rng) -> Board {
  claim result.chores.size == 6 and every chore in result.chores { not chore.is_done }
  claim result.voices == 0

  var chores = List<Chore>()
  while chores.size < chore_sizes.size {
    chores.push_unique(Chore { request: random_request(edit rng, chore_sizes[chores.size]) })
  }

  Board { chores }
}

// Great chores are posted once two guests have worn bodies at once.
pub fn Board.has_great_chores(self) -> Bool { @voices >= 2 }

// Whether the board is as it should be, now that this many bodies are worn. The first time that two
// are, it gains `count` great chores after the rest, and otherwise its chores stay as they were.
pub spec fn Board.is_after_wearers(self, before: Board, wearers: Int, count: Size) -> Bool {
  kept = before.chores.size
  @voices == max(before.voices, wearers)
    and @chores.size == kept + (if before.voices < 2 <= wearers { count } else { 0 })
    and every i in 0..@chores.size {
      if i < kept {
        @chores[i] == before.chores[i]
      } else {
        @chores[i].request.size() == 6 and not @chores[i].is_done
      }
    }
}

// Call this whenever a body is taken, with the number that are being worn. It posts `count`
// great chores if it's time for them, and raises the number of voices that they take.
pub fn Board.update_great_chores(edit self, edit rng: random.Rng, wearers: Int, count: Size) {
  claim @is_after_wearers(old self, wearers, count)

  if wearers >= 2 and not @has_great_chores() {
    size = @chores.size + count
    while @chores.size < size {
      request = random_request(edit rng, Role.all.size)
      if @chores.all(chore => chore.request != request) { @chores.push(Chore { request }) }
    }
  }

  @voices = max(@voices, wearers)
}

// No word is used twice, so one limb of each kind is enough to say it.
fn random_request(edit rng: random.Rng, size: Int) -> Sentence {
  require 2 <= size <= 6

  claim result.size() == size

  var roles: List<Role> = [:deed, :thing]
  roles.append(rng.sample(language.optional_roles, size - 2))
  words = rng.sample(Word.all, size)

  var request = Sentence { words: [none; 6] }
  for index, role in roles { request.words[Int(role)] = words[index] }
  request
}

// The pearls that are still to be earned.
pub fn Board.unpaid(self) -> Int {
  @chores.sum(chore => if chore.is_done { 0 } else { chore.pearls() })
}

pub fn Board.wants(self, request: Sentence) -> Bool {
  claim result == @chores.has(Chore { request, is_done: false })

  @chores.any(chore => chore.request == request and not chore.is_done)
}

// Whether a chore would get done if this many voices asked for it, and the local obeyed.
pub spec fn Board.would_pay(self, request: Sentence, voices: Int) -> Bool {
  @wants(request) and (request.size() < 6 or voices >= @voices)
}

// Ticks off the chore that's exactly this request, if there's one left to do and enough voices have
// asked for it, and returns it.
pub fn Board.complete(edit self, request: Sentence, voices: Int) -> Chore? {
  claim (result is not none) == (old self).would_pay(request, voices)
  claim match result {
    some(chore) => chore.request == request and @unpaid() == (old self).unpaid() - chore.pearls()
    none => self == old self
  }

  // It's this chore that comes off the board, and no other.
  claim every other: Sentence {
    @wants(other) == ((result is none or other != request) and (old self).wants(other))
  }

  index = try @chores.find_where(chore => chore.request == request and not chore.is_done)
  if @chores[index].is_great() and voices < @voices { return none }
  @chores[index].is_done = true
  @chores[index]
}
