// A plain model of a village, written from the rules in README.md and NOTES.md. It shares no rule
// with the code that it checks, so don't merge the two. It says what happens, and wording.tests
// what the guests should be told of that.
import ../command { Command }
import ../crowd { Local }
import ../language { Word }
import ../limbs { Kind, Socket }
import ../offers { Parts }

pub const guests: [Str; 3] = ["ann", "bob", "cat"]

// The word, if any, in each role. The first two are the deed and the thing.
pub type Words = [Word?; 6]

pub data Model {
  socket_of: List<Socket>,   // by role
  word_of: List<Word>,       // by kind of limb
  bodies: List<List<Kind>>,  // the five locals, and then the six bodies for visitors
  chores: List<Words>,       // those that are open
  worn: Map<Text, Int> = Map(),
  at_home: List<Int> = [],
  abandoned: Set<Int> = Set(),
  pearls: [Int; 11] = [0; 11],
  proposals: Map<Int, Proposal> = Map(),
  proposals_made: Int = 0,
  renewed_as: Map<Int, Int> = Map(),  // from each number that was renewed to the one that it got
  water: Int = 0,
  most_worn: Int = 0,  // in this tide
  great_chores: Int = 1,
  seen: Map<Text, List<Sighting>> = Map(),  // every request that each guest has seen, with repeats
}

// What the village chose at random during a command, which the model takes from it.
pub data Choices { chores: List<Words>, remark: Remark? }

// One local's request to another. `speaking` is its body after any move that it made first.
pub data Remark { speaker: Local, speaking: List<Kind>, listener: Local, sockets: List<Socket> }

// What a command did.
pub type Event =
  | plain  // It's none of the others.
  | wore(Posting)
  | overheard(Speech)
  | spoke(Speech)
  | traded(Proposal)
  | proposed(made: Proposal, replaced: Proposal?)
  | renewed(earlier: Proposal, renewal: Proposal)
  | accepted(Proposal)
  | declined(Proposal)
  | withdrew(Proposal)

// What taking a body did to the board.
pub type Posting = nothing | great_chores | more_voices

// Returns none, and changes nothing, if the command is refused.
pub fn Model.carry_out(edit self, name: Str, command: Command, choices: Choices) -> Event? {
  match command {
    :wear(number) => :wore(try @wear(name, 4 + number, choices.chores))
    :me => if @worn.has(name) { :plain } else { none }
    :look => if @can(name, :see) or not @worn.has(name) { :plain } else { none }
    :notes | :offers | :chores | :chat(_) => :plain
    :move(from, to) => {
      if not @can(name, :grip) { return none }
      @bodies[@worn[name]].swap(Int(from), Int(to))
      :plain
    }
    :watch => {
      if not @can(name, :see) { return none }
      :overheard(@overhear(choices.remark else panic("the locals said nothing")))
    }
    :ask(local, sockets) => :spoke(@speak(local, [try @part(name, sockets)]))
    :offer(to, sockets) => {
      if to == name { return none }
      @propose(name, none, [try @part(name, sockets), try @part(to, sockets)])
    }
    :chorus(local, parts) => @propose_chorus(name, local, parts)
    :renew => @renew(name)
    :accept(number) => @accept(name, number)
    :decline(number) => @decline(name, number)
    :withdraw => :withdrew(try @proposals.swap_remove(try @number_of(name)))
    :home => {
      if not @can(name, :swim) { return none }
      @at_home.push(@worn[name])
      @take_off(name)
      :plain
    }
  }
}

// ## Bodies

pub table Skill | count: Int | family: Str | limbs: Str {
  swim          | 2          | "fin"       | "two fins"
  grip          | 1          | "claw"      | "a claw"
  lift          | 2          | "claw"      | "two claws"
  see           | 1          | "stalk"     | "a stalk"
  peer          | 2          | "stalk"     | "two stalks"
}

pub fn Skill.is_in(self, body: [Kind]) -> Bool {
  body.count(kind => kind.title.ends_with(@family)) >= @count
}

pub fn Model.can(self, name: Str, skill: Skill) -> Bool {
  @worn.get(name) is some(body) and skill.is_in(@bodies[body])
}

// The limbs in these sockets, in the order of a body's.
pub fn limbs_at(body: [Kind], sockets: [Socket]) -> List<(Socket, Kind)> {
  Socket.all.filter(socket => sockets.has(socket)).map(socket => (socket, body[Int(socket)]))
}

fn Model.swap_limbs(edit self, one: Int, other: Int, sockets: [Socket]) {
  for socket in sockets {
    limb = @bodies[one][Int(socket)]
    @bodies[one][Int(socket)] = @bodies[other][Int(socket)]
    @bodies[other][Int(socket)] = limb
  }
}

// `board` has the open chores, with any that the village has just posted.
fn Model.wear(edit self, name: Str, body: Int, board: [Words]) -> Posting? {
  if @worn.has(name) or @worn.values().has(body) or @at_home.has(body) { return none }
  @worn[name] = body
  _ = @abandoned.swap_remove(body)

  if @worn.size <= @most_worn { return :nothing }
  @most_worn = @worn.size
  if @most_worn != 2 {
    return if @most_worn > 2 { :more_voices } else { :nothing }
  }

  posted = board[@chores.size..]
  expect posted.size == @great_chores and posted.all(said => Word.all.all(word => said.has(word)))
  @chores.extend(posted)
  :great_chores
}

fn Model.take_off(edit self, name: Str) {
  _ = @worn.swap_remove(name)
  @proposals.retain((_, proposal) => not proposal.has(name))
}

pub fn Model.disconnect(edit self, name: Str) {
  if @worn.get(name) is some(body) { @abandoned.add(body) }
  @take_off(name)
  _ = @seen.swap_remove(name)
}

// ## Speaking

// One creature's side of an exchange.
pub data Part { name: Text, body: Int, sockets: List<Socket> }

// One sentence to a local, from one speaker or several.
pub data Speech {
  local: Local,
  parts: List<Part>,
  before: List<List<Kind>>,  // all the bodies
  said: Words,
  payment: Payment,
}

pub type Payment = nothing | too_few_voices | shares(List<Int>)

pub data Sighting { given: List<(Socket, Kind)>, said: Words }

pub fn skill_for(deed: Word) -> Skill {
  match deed {
    :water | :kelp => :swim
    :song => :grip
    :stone => :lift
    :fire => :see
    :moon => :peer
  }
}

pub fn is_great(said: Words) -> Bool { said.all(word => word is not none) }

fn is_request(said: Words) -> Bool { said[0] is not none and said[1] is not none }

fn Model.part(self, name: Str, sockets: [Socket]) -> Part? {
  Part { name, body: try @worn.get(name), sockets }
}

// What the limbs in these sockets say.
fn Model.said(self, body: [Kind], sockets: [Socket]) -> Words {
  var said: Words = [none; 6]
  for role, socket in @socket_of {
    if sockets.has(socket) { said[role] = @word_of[Int(body[Int(socket)])] }
  }

  said
}

fn Model.speak(edit self, local: Local, parts: [Part]) -> Speech {
  before = copy @bodies
  for part in parts { @swap_limbs(part.body, Int(local), part.sockets) }
  @water += if parts.size == 1 { 1 } else { 2 }

  sockets = parts.flat_map(part => copy part.sockets)
  said = @said(@bodies[Int(local)], sockets)
  for name in guests {
    if not @can(name, :see) or not is_request(said) { continue }
    @seen.get_or_insert(name, [])
      .push(Sighting { given: limbs_at(@bodies[Int(local)], sockets), said })
  }

  Speech { local, parts, before, said, payment: @settle(said, local, parts) }
}

// Pays the speakers, if what they said gets a chore done.
fn Model.settle(edit self, said: Words, local: Local, parts: [Part]) -> Payment {
  at = @chores.find(said) else return :nothing
  if not skill_for(said[0] else return :nothing).is_in(@bodies[Int(local)]) { return :nothing }
  if is_great(said) and parts.size < @most_worn { return :too_few_voices }

  _ = @chores.remove(at)
  shares = parts.map(part => part.sockets.size * if is_great(said) { 2 } else { 1 })
  for index, part in parts { @pearls[part.body] += shares[index] }
  :shares(shares)
}

// The model doesn't choose what the locals say, but checks that they may say it.
fn Model.overhear(edit self, remark: Remark) -> Speech {
  Remark { speaker, speaking, listener, sockets } = remark
  expect speaker != listener and sockets.size == 3
  expect bodies_within_a_move(@bodies[Int(speaker)]).has(speaking)
  said = @said(speaking, sockets)
  expect is_request(said) and not @chores.has(said)

  @bodies[Int(speaker)] = speaking
  @speak(listener, [Part { name: speaker.name, body: Int(speaker), sockets }])
}

fn bodies_within_a_move(body: [Kind]) -> List<List<Kind>> {
  var bodies: List<List<Kind>> = [body]
  for from in 0..6 {
    for to in 0..from {
      var moved = copy body
      moved.swap(from, to)
      if Skill.grip.is_in(body) { bodies.push(moved) }
    }
  }

  bodies
}

// Looks back through all that a guest has seen, for the last 30 different requests.
pub fn Model.notes(self, name: Str) -> List<Sighting> {
  var newest_first = List<Sighting>()
  for sighting in (@seen.get(name) else []).reversed() {
    if newest_first.size < 30 { newest_first.push_unique(sighting) }
  }

  newest_first.reversed()
}

// ## Offers

// With a local, it's a chorus. In a trade, both parts have the same sockets, and the maker's is
// first.
pub data Proposal {
  number: Int,
  from: Text,
  local: Local?,
  parts: List<Part>,
  bodies: List<List<Kind>>,
  accepted: List<Text> = [],
  renewals: Int = 0,
}

pub fn Proposal.has(self, name: Str) -> Bool { @parts.any(part => part.name == name) }

pub fn Proposal.part(self, name: Str) -> Part {
  @parts.first_where(part => part.name == name) else panic("{name} isn't a party")
}

pub fn Proposal.awaited(self) -> List<Text> {
  @parts.map(part => copy part.name).filter(name => name != @from and not @accepted.has(name))
}

// What a voice agrees to: the limbs that each would give and that they'd get, and what they'd lose.
pub data Stakes {
  given: List<List<(Socket, Kind)>>,
  got: List<(Socket, Kind)>,
  losses: List<Skill>,
}

pub fn Proposal.stakes(self, name: Str) -> Stakes {
  own = @part(name)
  (mine, theirs) = (@bodies[own.body], @bodies[Int(@local else panic("it's a chorus"))])
  after =
    Socket.all.map(socket => (if own.sockets.has(socket) { theirs } else { mine })[Int(socket)])
  Stakes {
    given: @parts.map(part => limbs_at(@bodies[part.body], part.sockets)),
    got: limbs_at(theirs, own.sockets),
    losses: Skill.all.filter(skill => skill.is_in(mine) and not skill.is_in(after)),
  }
}

// The numbers of the open offers that this guest is party to, oldest first.
pub fn Model.numbers_for(self, name: Str) -> List<Int> {
  @proposals.keys().sorted().filter(number => @proposals[number].has(name))
}

fn Model.number_of(self, from: Str) -> Int? {
  @proposals.keys().first_where(number => @proposals[number].from == from)
}

fn Model.has_time_for_chorus(self) -> Bool { 16 - @water >= 2 }

fn Model.propose(edit self, from: Str, local: Local?, parts: [Part]) -> Event {
  replaced = if @number_of(from) is some(number) { @proposals.swap_remove(number) } else { none }
  @proposals_made += 1
  made = Proposal { number: @proposals_made, from, local, parts, bodies: @bodies }
  @proposals[made.number] = made
  :proposed(made, replaced)
}

fn Model.propose_chorus(edit self, from: Str, local: Local, typed: Parts) -> Event? {
  var sockets_of = Map<Text, List<Socket>>(), parts = List<Part>()
  for socket in Socket.all {
    if typed.givers[Int(socket)] is some(name) { sockets_of.get_or_insert(name, []).push(socket) }
  }

  for name, sockets in sockets_of { parts.push(try @part(name, sockets)) }
  if parts.size < 2 or not sockets_of.has(from) or not @has_time_for_chorus() { return none }
  @propose(from, local, parts)
}

fn Model.renew(edit self, from: Str) -> Event? {
  earlier = copy @proposals[try @number_of(from)]
  if earlier.renewals == 100 { return none }
  if earlier.local is not none and not @has_time_for_chorus() { return none }

  @proposals_made += 1
  var renewal = Proposal {
    ..earlier,
    number: @proposals_made,
    bodies: @bodies,
    accepted: [],
    renewals: earlier.renewals + 1,
  }

  for name in earlier.accepted {
    (was, now) = (earlier.stakes(name), renewal.stakes(name))
    is_same_swap = now.given == was.given and now.got == was.got
    if is_same_swap and now.losses.all(skill => was.losses.has(skill)) {
      renewal.accepted.push(name)
    }
  }

  _ = @proposals.swap_remove(earlier.number)
  @proposals[renewal.number] = renewal
  @renewed_as[earlier.number] = renewal.number
  :renewed(earlier, renewal)
}

fn Model.accept(edit self, name: Str, number: Int) -> Event? {
  proposal = copy (try @proposals.get(number))
  var involved = proposal.parts.map(part => part.body)
  if proposal.local is some(local) {
    if not @has_time_for_chorus() { return none }
    involved.push(Int(local))
  }

  if not proposal.awaited().has(name) or involved.any(at => proposal.bodies[at] != @bodies[at]) {
    return none
  }

  if proposal.awaited().size > 1 {
    @proposals[number].accepted.push(name)
    return :accepted(@proposals[number])
  }

  _ = @proposals.swap_remove(number)
  if proposal.local is some(local) { return :spoke(@speak(local, proposal.parts)) }
  [maker, taker] = proposal.parts else panic("a trade has two sides")
  @swap_limbs(maker.body, taker.body, maker.sockets)
  @water += 1
  :traded(proposal)
}

fn Model.decline(edit self, name: Str, typed: Int) -> Event? {
  var number = typed
  while @renewed_as.get(number) is some(next) { number = next }
  if not (try @proposals.get(number)).has(name) { return none }
  proposal = try @proposals.swap_remove(number)
  if proposal.from == name { :withdrew(proposal) } else { :declined(proposal) }
}

// ## The tide

pub data Ending { haul: Int, stranded: Int, had_great_chores: Bool }

pub fn Model.is_tide_over(self) -> Bool {
  @water >= 16 or (not @at_home.is_empty() and @worn.is_empty() and @abandoned.is_empty())
}

pub fn Model.end_tide(edit self, next_chores: [Words]) -> Ending {
  swimmers = @worn.values().filter(body => Skill.swim.is_in(@bodies[body]))
  ending = Ending {
    haul: (@at_home + swimmers).sum(body => @pearls[body]),
    stranded: @worn.size - swimmers.size,
    had_great_chores: @most_worn >= 2,
  }

  if ending.had_great_chores {
    is_perfect = @chores.is_empty() and @abandoned.is_empty() and ending.stranded == 0
    if is_perfect and @great_chores < 5 { @great_chores += 1 }
    if not is_perfect and @great_chores > 1 { @great_chores -= 1 }
  }

  (@worn, @at_home, @abandoned, @proposals) = (Map(), [], Set(), Map())
  (@pearls, @water, @most_worn, @chores) = ([0; 11], 0, 0, next_chores)
  ending
}
