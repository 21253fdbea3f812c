// Plays random commands in a village and in a plain model that's written from the rules in
// README.md, and compares the two after each one.
import random
import ./command { Command }
import ./crowd { Local }
import ./language { Role, Word }
import ./limbs { Kind, Socket }
import ./play
import ./village { Village }

const guests: [Str; 3] = ["ann", "bob", "cat"]

// The five locals, and then the six bodies for visitors.
fn bodies_of(village: Village) -> List<List<Kind>> {
  var bodies = Local.all.map(local => copy village.crowd.body(:local(local)).limbs[..])
  for number in 1..=6 {
    bodies.push(copy village.crowd.body(:visitor(number)).limbs[..])
  }

  bodies
}

fn has(body: [Kind], count: Int, family: Str) -> Bool {
  body.count(kind => kind.title.ends_with(family)) >= count
}

fn can_do(body: [Kind], deed: Word) -> Bool {
  match deed {
    :water | :kelp => has(body, 2, "fin")
    :song => has(body, 1, "claw")
    :stone => has(body, 2, "claw")
    :fire => has(body, 1, "stalk")
    :moon => has(body, 2, "stalk")
  }
}

data Proposal { from: Text, to: Text, sockets: List<Socket>, bodies: List<List<Kind>> }

type Model {
  socket_of: List<Socket>,
  word_of: List<Word>,
  bodies: List<List<Kind>>,
  chores: List<[Word?; 6]>,
  worn: Map<Text, Int> = Map(),
  at_home: List<Int> = [],
  abandoned: Set<Int> = Set(),
  pearls: [Int; 11] = [0; 11],
  proposals: Map<Int, Proposal> = Map(),
  proposals_made: Int = 0,
  water: Int = 0,
  chores_done: Int = 0,
  trades: Int = 0,
  strandings: Int = 0,
}

fn Model.swap_limbs(edit self, one: Int, other: Int, sockets: [Socket]) {
  for socket in sockets {
    limb = @bodies[one][Int(socket)]
    @bodies[one][Int(socket)] = @bodies[other][Int(socket)]
    @bodies[other][Int(socket)] = limb
  }

  @water += 1
}

fn Model.take_off(edit self, name: Str) {
  _ = @worn.swap_remove(name)
  @proposals.retain((_, proposal) => proposal.from != name and proposal.to != name)
}

// What the limbs in these sockets say, role by role.
fn Model.said(self, body: [Kind], sockets: [Socket]) -> [Word?; 6] {
  var said: [Word?; 6] = [none; 6]
  for role, socket in @socket_of {
    if sockets.has(socket) { said[role] = @word_of[Int(body[Int(socket)])] }
  }

  said
}

// The model doesn't choose what the locals say. It reads who spoke to whom, and with which sockets,
// from what the watcher was told. Nobody is told of a limb that the speaker moved first, so it
// takes any move that's allowed and that explains the speaker's body `after`.
fn Model.overhear(edit self, text: Str, after: [List<Kind>]) {
  lines = text.lines()
  [speaker, listener] = lines[0].trim_suffix(":")
      .split_text(" speaks to ")
      .map(name => Int(Local.from_name(name) else panic("{name} isn't a local")))
    else panic("that isn't a conversation: {text}")
  sockets = Socket.all.filter(socket => lines[1].contains(" {socket.name} "))
  expect speaker != listener and sockets.size == 3

  var choices: List<List<Kind>> = [@bodies[speaker]]
  for from in 0..6 {
    for to in 0..from {
      var moved = copy @bodies[speaker]
      moved.swap(from, to)
      if has(moved, 1, "claw") { choices.push(moved) }
    }
  }

  @bodies[speaker] = choices.first_where(body => Socket.all.all(socket => {
    holder = if sockets.has(socket) { listener } else { speaker }
    body[Int(socket)] == after[holder][Int(socket)]
  })) else panic("no move explains it: {text}")

  said = @said(@bodies[speaker], sockets)
  expect said[0] is not none and said[1] is not none and not @chores.has(said)
  @swap_limbs(speaker, listener, sockets)
}

// Returns false if the command is refused. `overhear` carries out a watch.
fn Model.allows(edit self, name: Str, command: Command) -> Bool {
  if command is :wear(number) {
    body = 4 + number
    if @worn.has(name) or @worn.values().has(body) or @at_home.has(body) { return false }
    @worn[name] = body
    _ = @abandoned.swap_remove(body)
    return true
  }

  me = @worn.get(name) else return command is :look
  match command {
    :look | :watch => return has(@bodies[me], 1, "stalk")
    :move(from, to) => {
      if not has(@bodies[me], 1, "claw") { return false }
      @bodies[me].swap(Int(from), Int(to))
    }
    :ask(local, sockets) => {
      said = @said(@bodies[me], sockets)
      @swap_limbs(me, Int(local), sockets)
      if @chores.find(said) is some(at)
          and said[0] is some(deed)
          and can_do(@bodies[Int(local)], deed) {
        _ = @chores.remove(at)
        @pearls[me] += sockets.size
        @chores_done += 1
      }
    }
    :offer(to, sockets) => {
      other = @worn.get(to) else return false
      if other == me { return false }
      @proposals.retain((_, proposal) => proposal.from != name)
      @proposals_made += 1
      @proposals[@proposals_made] = Proposal { from: name, to, sockets, bodies: @bodies }
    }
    :accept(number) => {
      proposal = copy (@proposals.get(number) else return false)
      other = @worn[proposal.from]
      if proposal.to != name or [me, other].any(at => proposal.bodies[at] != @bodies[at]) {
        return false
      }

      _ = @proposals.swap_remove(number)
      @swap_limbs(me, other, proposal.sockets)
      @trades += 1
    }
    :withdraw => {
      if not @proposals.any((_, proposal) => proposal.from == name) { return false }
      @proposals.retain((_, proposal) => proposal.from != name)
    }
    :home => {
      if not has(@bodies[me], 2, "fin") { return false }
      @at_home.push(me)
      @take_off(name)
    }
    :wear(_) | :me | :notes | :chores | :chat(_) => {}
  }

  true
}

// Returns the pearls that were brought home, if the tide has turned.
fn Model.end_tide(edit self) -> Int? {
  is_everyone_home = not @at_home.is_empty() and @worn.is_empty() and @abandoned.is_empty()
  if @water < 16 and not is_everyone_home { return none }

  swimmers = @worn.values().filter(body => has(@bodies[body], 2, "fin"))
  haul = (@at_home + swimmers).sum(body => @pearls[body])
  @strandings += @worn.size - swimmers.size
  (@worn, @at_home, @abandoned, @proposals) = (Map(), [], Set(), Map())
  (@pearls, @water) = ([0; 11], 0)
  haul
}

fn open_chores(village: Village) -> List<[Word?; 6]> {
  village.board.chores.filter(chore => not chore.is_done).map(chore => chore.request.words)
}

// Mostly a step toward a chore, since random requests would hardly ever be one.
fn Model.suggest(self, edit rng: random.Rng, name: Str) -> Command {
  sockets = rng.sample(Socket.all, rng.between(1, 6))
  local = Local.all[rng.below(5)]
  for number, proposal in @proposals {
    if proposal.to == name and rng.chance(0.5) { return :accept(number) }
  }

  match rng.below(24) {
    0 | 1 | 2 => return :wear(rng.between(1, 6))
    3 => return :watch
    4 => return :look
    5 => return :home
    6 => return :withdraw
    7 | 8 => return :offer(guests[rng.below(3)], sockets)
    9 | 10 | 11 => return :accept(@proposals_made - rng.below(2))
    12 => return :ask(local, sockets)
    else => {}
  }

  body = @bodies[@worn.get(name) else return :ask(local, sockets)]
  chore = @chores.first_where(
    chore => chore.all(word => word is none or body.any(kind => word == @word_of[Int(kind)]))
  ) else return :ask(local, sockets)

  var needed = List<Socket>()
  for role, socket in @socket_of {
    word = chore[role] else continue
    if @word_of[Int(body[Int(socket)])] != word {
      from = Socket.all.first_where(
        from => @word_of[Int(body[Int(from)])] == word and not needed.has(from)
      )
      return :move(from else panic("the body has each word"), socket)
    }

    needed.push(socket)
  }

  :ask(local, needed)
}

fn compare(seed: Int, steps: Int) -> Model {
  var village = Village(seed, "mossy"), rng = random.new(seed)
  for name in guests { _ = play.arrive(edit village, name) }
  var model = Model {
    socket_of: Role.all.map(role => village.language.socket_for(role)),
    word_of: Kind.all.map(kind => village.language.word_for(kind)),
    bodies: bodies_of(village),
    chores: open_chores(village),
  }

  limbs = model.bodies.join([]).sorted_by(kind => Int(kind))
  for _ in 0..steps {
    name = guests[rng.below(3)]
    if rng.below(60) == 0 {
      _ = play.depart(edit village, name)
      _ = play.arrive(edit village, name)
      if model.worn.get(name) is some(body) { model.abandoned.add(body) }
      model.take_off(name)
    }

    command = model.suggest(edit rng, name)
    messages = play.run(edit village, name, command) catch _ { [] }
    expect messages.any(message => message.to == name) == model.allows(name, command)
    if command is :watch and messages.first_where(message => message.to == name) is some(told) {
      model.overhear(told.text, bodies_of(village))
    }

    if model.end_tide() is some(haul) {
      expect messages.count(message => message.text.contains("brought home: {haul}.")) == 3
      model.chores = open_chores(village)
    }

    expect bodies_of(village) == model.bodies
    expect model.bodies.join([]).sorted_by(kind => Int(kind)) == limbs
    expect open_chores(village) == model.chores and village.water == model.water
    for number in 1..=6 { expect village.pearls(number) == model.pearls[4 + number] }
    expect messages.all(message => not message.text.contains("\n\n"))
  }

  model
}

test "a village agrees with the model" (seed: Int) { _ = compare(seed, 150) }

test "a long visit agrees too, and reaches every kind of event" {
  model = compare(1, 5000)
  expect model.chores_done > 50 and model.trades > 20 and model.strandings > 20
}
