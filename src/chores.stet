// The board of jobs that the village wants done.
import random
import ./language { Role, Sentence, Word }

const chore_sizes = [2, 2, 3, 3, 4, 5]

pub data Chore { request: Sentence, is_done: Bool = false }

// A chore pays a pearl for each word that it takes to ask for it.
pub fn Chore.pearls(self) -> Int {
  claim result == Role.all.count(role => @request.word(role) is not none)

  @share(@request.size())
}

// What a speaker earns for giving this many of its words.
pub fn Chore.share(self, words: Int) -> Int { words }

pub type Board { pub readonly chores: List<Chore> }
  // No request is posted twice, so one that has been paid for is no longer wanted.
  claim every i in 0..@chores.size {
    every j in 0..i { @chores[i].request != @chores[j].request }
  }

pub fn Board.post(edit rng: random.Rng) -> Board {
  claim result.chores.size == 6 and every chore in result.chores { not chore.is_done }

  var chores = List<Chore>()
  while chores.size < chore_sizes.size {
    chores.push_unique(Chore { request: random_request(edit rng, chore_sizes[chores.size]) })
  }

  Board { chores }
}

// No word is used twice, so one limb of each kind is enough to say it.
fn random_request(edit rng: random.Rng, size: Int) -> Sentence {
  var roles: List<Role> = [:deed, :thing]
  roles.append(rng.sample(language.optional_roles, size - 2))
  words = rng.sample(Word.all, size)

  var request = Sentence { words: [none; 6] }
  for index, role in roles { request.words[Int(role)] = words[index] }
  request
}

// The pearls that are still to be earned.
pub fn Board.unpaid(self) -> Int {
  @chores.sum(chore => if chore.is_done { 0 } else { chore.pearls() })
}

pub fn Board.wants(self, request: Sentence) -> Bool {
  claim result == @chores.has(Chore { request, is_done: false })

  @chores.any(chore => chore.request == request and not chore.is_done)
}

// Ticks off the chore that's exactly this request, if there's one left to do, and returns it.
pub fn Board.complete(edit self, request: Sentence) -> Chore? {
  claim (result is not none) == (old self).wants(request)
  claim match result {
    some(chore) => chore.request == request and @unpaid() == (old self).unpaid() - chore.pearls()
    none => self == old self
  }

  // It's this chore that comes off the board, and no other.
  claim every other: Sentence {
    @wants(other) == (other != request and (old self).wants(other))
  }

  index = try @chores.find_where(chore => chore.request == request and not chore.is_done)
  @chores[index].is_done = true
  @chores[index]
}
