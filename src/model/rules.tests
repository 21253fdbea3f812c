// Plays random commands in a village and in a plain model that's written from the rules in
// README.md, and compares the two after each one, along with what each guest was told.
import random
import ../command { Command }
import ../crowd { Local }
import ../english
import ../language { Role, Sentence, Word }
import ../limbs { Kind, Socket }
import ../offers { Offer, Parts }
import ../play { Message }
import ../village { Village }
import ./drawing { Director }

pub const guests: [Str; 3] = ["ann", "bob", "cat"]

// The five locals, and then the six bodies for visitors.
fn bodies_of(village: Village) -> List<List<Kind>> {
  var bodies = Local.all.map(local => copy village.crowd.body(:local(local)).limbs[..])
  for number in 1..=6 {
    bodies.push(copy village.crowd.body(:visitor(number)).limbs[..])
  }

  bodies
}

fn has(body: [Kind], count: Int, family: Str) -> Bool {
  body.count(kind => kind.title.ends_with(family)) >= count
}

table Skill | count: Int | family: Str | limbs: Str {
  swim      | 2          | "fin"       | "two fins"
  grip      | 1          | "claw"      | "a claw"
  lift      | 2          | "claw"      | "two claws"
  see       | 1          | "stalk"     | "a stalk"
  peer      | 2          | "stalk"     | "two stalks"
}

fn Skill.is_in(self, body: [Kind]) -> Bool { has(body, @count, @family) }

fn skill_for(deed: Word) -> Skill {
  match deed {
    :water | :kelp => :swim
    :song => :grip
    :stone => :lift
    :fire => :see
    :moon => :peer
  }
}

// ## What guests should be told

fn listed(body: [Kind], sockets: [Socket]) -> Text {
  Socket.all
    .filter(socket => sockets.has(socket))
    .map(socket => "{socket.name} {body[Int(socket)].title}")
    .join(", ")
}

fn glossed(said: [Word?; 6]) -> Text { english.gloss(Sentence { words: said }) }

fn translated(said: [Word?; 6]) -> Text { english.translation(Sentence { words: said }) }

fn reaction(local: Local, body: [Kind], said: [Word?; 6]) -> Text {
  [some(deed), some(_), ..] =
    said else return "{local.name} wobbles politely. That was only small talk."
  (skill, gloss) = (skill_for(deed), "  ({glossed(said)})")
  if skill.is_in(body) {
    return "{local.name} hurries off to {translated(said)}.\n{gloss}"
  }

  "{local.name} tries to {translated(said)},\n{gloss}\nbut can't {skill.name}: that takes {skill.limbs}."
}

fn changes(before: [Kind], after: [Kind]) -> Text {
  Skill.all
    .map(skill => match (skill.is_in(before), skill.is_in(after)) {
      (true, false) => "\nYou can no longer {skill.name}: that takes {skill.limbs}."
      (false, true) => "\nYou can {skill.name} now."
      else => ""
    })
    .join("")
}

const popping = "You hear limbs pop out of their sockets, but can't see whose."

// ## The model

pub data Part { name: Text, sockets: List<Socket> }

// With a local, it's a chorus. In a trade, both parts have the same sockets, and the maker's is
// first.
pub data Proposal {
  from: Text,
  local: Local?,
  parts: List<Part>,
  bodies: List<List<Kind>>,
  accepted: List<Text> = [],
  renewals: Int = 0,
}

fn Proposal.has(self, name: Str) -> Bool { @parts.any(part => part.name == name) }

pub fn Proposal.awaited(self) -> List<Text> {
  @parts.map(part => copy part.name).filter(name => name != @from and not @accepted.has(name))
}

fn Proposal.reminder(self) -> Text { "Yet to accept: {@awaited().join(", ")}." }

pub data Model {
  socket_of: List<Socket>,
  word_of: List<Word>,
  bodies: List<List<Kind>>,
  chores: List<[Word?; 6]>,
  worn: Map<Text, Int> = Map(),
  at_home: List<Int> = [],
  abandoned: Set<Int> = Set(),
  pearls: [Int; 11] = [0; 11],
  proposals: Map<Int, Proposal> = Map(),
  proposals_made: Int = 0,
  renewed_as: Map<Int, Int> = Map(),  // from each number that was renewed to the one that it got
  water: Int = 0,
  most_worn: Int = 0,  // in this tide
  great_chores: Int = 1,
  seen: Map<Text, List<Text>> = Map(),  // every request that each guest has seen, with repeats
  due: Map<Text, Text> = Map(),  // what each guest should be told of the latest exchange or offer
  due_first: Map<Text, Text> = Map(),  // and before that, of the offer that it replaced
  chores_done: Int = 0,
  trades: Int = 0,
  shared_chores: Int = 0,
  great_chores_done: Int = 0,
  shortfalls: Int = 0,
  strandings: Int = 0,
  renewals: Int = 0,
  accepts_kept: Int = 0,
  accepts_lapsed: Int = 0,
  late_declines: Int = 0,
}

fn Model.can(self, name: Str, skill: Skill) -> Bool {
  @worn.get(name) is some(body) and skill.is_in(@bodies[body])
}

// Returns the lines that describe the swap.
fn Model.swap_limbs(edit self, one: Int, other: Int, sockets: [Socket]) -> Text {
  shown =
    "  given     {listed(@bodies[one], sockets)}\n  returned  {listed(@bodies[other], sockets)}"
  for socket in sockets {
    limb = @bodies[one][Int(socket)]
    @bodies[one][Int(socket)] = @bodies[other][Int(socket)]
    @bodies[other][Int(socket)] = limb
  }

  @water += 1
  shown
}

fn Model.tell_watchers(edit self, text: Str) {
  for name in guests {
    @due[name] = if @can(name, :see) { text } else { popping }
  }
}

// Returns the lines that describe the swap, and those that say what the local made of it.
fn Model.speak(
  edit self,
  title: Str,
  speaker: Int,
  local: Local,
  sockets: [Socket],
) -> (Text, Text) {
  said = @said(@bodies[speaker], sockets)
  note = "{listed(@bodies[speaker], sockets)}\n  = {glossed(said)}"
  shown = @swap_limbs(speaker, Int(local), sockets)
  seen = reaction(local, @bodies[Int(local)], said)
  @tell_watchers("{title} speaks to {local.name}:\n{shown}\n{seen}")
  @take_notes(said, note)
  (shown, seen)
}

fn Model.take_notes(edit self, said: [Word?; 6], note: Str) {
  for name in guests {
    if not @can(name, :see) or said[0] is none or said[1] is none { continue }
    @seen.get_or_insert(name, []).push(note)
  }
}

// Looks back through all that a guest has seen, for the last 30 different requests.
fn Model.notes(self, name: Str) -> List<Text> {
  var newest_first = List<Text>()
  for note in (@seen.get(name) else []).reversed() {
    if newest_first.size < 30 { newest_first.push_unique(note) }
  }

  newest_first.reversed()
}

fn Model.take_off(edit self, name: Str) {
  _ = @worn.swap_remove(name)
  @proposals.retain((_, proposal) => not proposal.has(name))
}

// What the limbs in these sockets say, role by role.
fn Model.said(self, body: [Kind], sockets: [Socket]) -> [Word?; 6] {
  var said: [Word?; 6] = [none; 6]
  for role, socket in @socket_of {
    if sockets.has(socket) { said[role] = @word_of[Int(body[Int(socket)])] }
  }

  said
}

// The model doesn't choose what the locals say. It reads who spoke to whom, and with which sockets,
// from what the watcher was told. Nobody is told of a limb that the speaker moved first, so it
// takes any move that's allowed and that explains the speaker's body `after`.
fn Model.overhear(edit self, text: Str, after: [List<Kind>]) {
  lines = text.lines()
  [speaker, listener] = lines[0].trim_suffix(":")
      .split_text(" speaks to ")
      .map(name => Int(Local.from_name(name) else panic("{name} isn't a local")))
    else panic("that isn't a conversation: {text}")
  sockets = Socket.all.filter(socket => lines[1].contains(" {socket.name} "))
  expect speaker != listener and sockets.size == 3

  var choices: List<List<Kind>> = [@bodies[speaker]]
  for from in 0..6 {
    for to in 0..from {
      var moved = copy @bodies[speaker]
      moved.swap(from, to)
      if has(moved, 1, "claw") { choices.push(moved) }
    }
  }

  @bodies[speaker] = choices.first_where(body => Socket.all.all(socket => {
    holder = if sockets.has(socket) { listener } else { speaker }
    body[Int(socket)] == after[holder][Int(socket)]
  })) else panic("no move explains it: {text}")

  said = @said(@bodies[speaker], sockets)
  expect said[0] is not none and said[1] is not none and not @chores.has(said)
  _ = @speak(Local.all[speaker].name, speaker, Local.all[listener], sockets)
}

fn Model.ask(edit self, name: Str, me: Int, local: Local, sockets: [Socket]) {
  before = copy @bodies[me]
  said = @said(before, sockets)
  (shown, seen) = @speak(name, me, local, sockets)
  outcome = if @can(name, :see) {
    "{seen}{@shortfall(said, 1)}"
  } else {
    "You can't see what {local.name} makes of it."
  }

  @due[name] = "You speak to {local.name}:\n{shown}\n{outcome}{changes(before, @bodies[me])}"

  @settle(said, local, [Part { name, sockets }])
}

fn is_great(said: [Word?; 6]) -> Bool { said.all(word => word is not none) }

fn Model.is_short(self, said: [Word?; 6], voices: Int) -> Bool {
  @chores.has(said) and is_great(said) and voices < @most_worn
}

// A local that's handed one limb of each kind is able to do any deed.
fn Model.shortfall(self, said: [Word?; 6], voices: Int) -> Text {
  if not @is_short(said, voices) { return "" }
  "\nNobody is paid: that great chore takes {@most_worn} voices."
}

// Pays the speakers, if what they said gets a chore done.
fn Model.settle(edit self, said: [Word?; 6], local: Local, parts: [Part]) {
  at = @chores.find(said) else return
  if not skill_for(said[0] else return).is_in(@bodies[Int(local)]) { return }
  if @is_short(said, parts.size) {
    @shortfalls += 1
    return
  }

  _ = @chores.remove(at)
  if is_great(said) { @great_chores_done += 1 }
  @chores_done += 1
  if parts.size > 1 { @shared_chores += 1 }

  var shares = List<Text>()
  for part in parts {
    pearls = part.sockets.size * if is_great(said) { 2 } else { 1 }
    @pearls[@worn[part.name]] += pearls
    shares.push("{part.name} earns {pearls.with_noun("pearl", "pearls")}")
  }

  for guest in guests {
    @due[guest].add("\nGONG! {english.series(shares)} for: {translated(said)}.")
    if @chores.is_empty() { @due[guest].add("\nThat was the last chore!") }
  }
}

fn Model.number_of(self, from: Str) -> Int? {
  @proposals.keys().first_where(number => @proposals[number].from == from)
}

fn Model.put(edit self, from: Str, local: Local?, parts: [Part]) {
  if @number_of(from) is some(number) {
    replaced = @proposals.swap_remove(number) else panic("it's open")
    for part in replaced.parts { @due_first[part.name] = "Offer {number} is withdrawn." }
  }

  @proposals_made += 1
  @proposals[@proposals_made] = Proposal { from, local, parts, bodies: @bodies }
}

// Returns false if it's refused.
fn Model.propose(edit self, from: Str, local: Local, typed: Parts) -> Bool {
  var sockets_of = Map<Text, List<Socket>>()
  for socket in Socket.all {
    if typed.givers[Int(socket)] is some(name) { sockets_of.get_or_insert(name, []).push(socket) }
  }

  if sockets_of.size < 2 or not sockets_of.has(from) or 16 - @water < 2 { return false }
  if sockets_of.any((name, _) => not @worn.has(name)) { return false }
  @put(from, local, sockets_of.map((name, sockets) => Part { name, sockets }))
  for name, _ in sockets_of {
    @due[name] = @entry(name, @proposals_made) else panic("a voice is a party")
    if name != from { @due[name].add("\nTo agree: accept {@proposals_made}") }
  }

  true
}

// What a voice agrees to: the limbs that each would give and that they'd get, and what they'd lose.
data Stakes { limbs: List<Text>, losses: List<Skill> }

fn Model.stakes(self, chorus: Proposal, name: Str) -> Stakes {
  own = chorus.parts.first_where(part => part.name == name) else panic("{name} is a voice")
  theirs = chorus.bodies[Int(chorus.local else panic("it's a chorus"))]
  mine = chorus.bodies[@worn[name]]
  after =
    Socket.all.map(socket => (if own.sockets.has(socket) { theirs } else { mine })[Int(socket)])
  given = chorus.parts.map(part => listed(chorus.bodies[@worn[part.name]], part.sockets))
  Stakes {
    limbs: given + [listed(theirs, own.sockets)],
    losses: Skill.all.filter(skill => skill.is_in(mine) and not skill.is_in(after)),
  }
}

// Returns false if it's refused.
fn Model.renew(edit self, from: Str) -> Bool {
  old_number = @number_of(from) else return false
  earlier = copy @proposals[old_number]
  if earlier.renewals == 100 or (earlier.local is not none and 16 - @water < 2) { return false }
  _ = @proposals.swap_remove(old_number)
  @put(from, earlier.local, earlier.parts)
  number = @proposals_made
  @renewed_as[old_number] = number
  @proposals[number].renewals = earlier.renewals + 1
  for name in earlier.accepted {
    (was, now) = (@stakes(earlier, name), @stakes(@proposals[number], name))
    if now.limbs == was.limbs and now.losses.all(skill => was.losses.has(skill)) {
      @proposals[number].accepted.push(name)
      @accepts_kept += 1
    } else {
      @accepts_lapsed += 1
    }
  }

  for part in earlier.parts {
    entry = @entry(part.name, number) else panic("it has the same parties")
    @due[part.name] = "{from} renews an offer, under a new number.\n{entry}"
    if @proposals[number].awaited().has(part.name) {
      @due[part.name].add("\nTo agree: accept {number}")
    }
  }

  @renewals += 1
  true
}

// Returns false if it's refused.
fn Model.accept(edit self, name: Str, number: Int) -> Bool {
  proposal = copy (@proposals.get(number) else return false)
  var involved = proposal.parts.map(part => @worn[part.name])
  if proposal.local is some(local) {
    if 16 - @water < 2 { return false }
    involved.push(Int(local))
  }

  if not proposal.awaited().has(name) or involved.any(at => proposal.bodies[at] != @bodies[at]) {
    return false
  }

  if proposal.awaited().size > 1 {
    @proposals[number].accepted.push(name)
    for part in proposal.parts {
      @due[part.name] = "{name} accepts offer {number}. {@proposals[number].reminder()}"
    }

    return true
  }

  _ = @proposals.swap_remove(number)
  if proposal.local is some(local) { @sing(local, proposal.parts) } else { @trade(proposal) }
  true
}

fn Model.trade(edit self, proposal: Proposal) {
  [maker, taker] = proposal.parts else panic("a trade has two sides")
  swapped = @swap_limbs(@worn[maker.name], @worn[taker.name], maker.sockets)
  shown = "{maker.name} speaks to {taker.name}:\n{swapped}"
  @tell_watchers(shown)
  for part in proposal.parts {
    body = @worn[part.name]
    @due[part.name] = "{shown}{changes(proposal.bodies[body], @bodies[body])}"
  }

  @trades += 1
}

fn Model.sing(edit self, local: Local, parts: [Part]) {
  (before, water, listener) = (copy @bodies, @water, Int(local))
  var shown = "{english.series(parts.map(part => copy part.name))} speak to {local.name}:"
  for part in parts {
    shown.add("\n  {part.name} gave  {listed(before[@worn[part.name]], part.sockets)}")
    _ = @swap_limbs(@worn[part.name], listener, part.sockets)
  }

  @water = water + 2
  sockets = parts.flat_map(part => copy part.sockets)
  said = @said(@bodies[listener], sockets)
  seen = "{shown}\n  returned  {listed(before[listener], sockets)}\n{reaction(local, @bodies[listener], said)}"
  @tell_watchers(seen)
  @take_notes(said, "{listed(@bodies[listener], sockets)}\n  = {glossed(said)}")
  for part in parts {
    me = @worn[part.name]
    felt = "{shown}\n  you got  {listed(@bodies[me], part.sockets)}\nYou can't see what {local.name} makes of it."
    @due[part.name] = "{if @can(part.name, :see) { seen + @shortfall(said, parts.size) } else { felt }}{changes(before[me], @bodies[me])}"
  }

  @settle(said, local, parts)
}

fn Model.end_proposal(edit self, number: Int, news: Str) {
  proposal = @proposals.swap_remove(number) else panic("it's open")
  for part in proposal.parts { @due[part.name] = news }
}

fn Model.numbers_for(self, name: Str) -> List<Int> {
  @proposals.keys().sorted().filter(number => @proposals[number].has(name))
}

fn Model.nothing_to_withdraw(self, name: Str) -> Text {
  choices = @numbers_for(name).map(number => "decline {number}").join(" or ")
  if choices.is_empty() { return "You have no such offer." }
  "You have no offer of your own. To back out of another's, type: {choices}"
}

// The entry that `offers` shows this guest, if they're party to the proposal.
fn Model.entry(self, name: Str, number: Int) -> Text? {
  proposal = @proposals[number]
  own = try proposal.parts.first_where(part => part.name == name)
  mine = proposal.bodies[@worn[name]]
  var lines = List<Text>()
  if proposal.local is some(local) {
    lines.push("Offer {number}, from {proposal.from}, is a chorus to {local.name}:")
    for part in proposal.parts {
      lines.push(
        "  {part.name} would give  {listed(proposal.bodies[@worn[part.name]], part.sockets)}"
      )
    }

    var after = copy mine
    for socket in own.sockets {
      after[Int(socket)] = proposal.bodies[Int(local)][Int(socket)]
    }

    if @can(name, :see) {
      lines.push("  you'd get  {listed(after, own.sockets)}")
      for skill in Skill.all.filter(skill => skill.is_in(mine) and not skill.is_in(after)) {
        lines.push("You could no longer {skill.name}: that takes {skill.limbs}.")
      }
    } else {
      lines.push("You can't see what you'd get.")
    }
  } else {
    other = proposal.parts[if name == proposal.from { 1 } else { 0 }].name
    lines.push("Offer {number}, from {proposal.from} to {proposal.parts[1].name}:")
    lines.push("  you'd give  {listed(mine, own.sockets)}")
    lines.push("  you'd get   {listed(proposal.bodies[@worn[other]], own.sockets)}")
  }

  lines.push(proposal.reminder())
  lines.join("\n")
}

// Returns false if the command is refused. `overhear` carries out a watch.
fn Model.allows(edit self, name: Str, command: Command) -> Bool {
  if command is :wear(number) {
    body = 4 + number
    if @worn.has(name) or @worn.values().has(body) or @at_home.has(body) { return false }
    @worn[name] = body
    _ = @abandoned.swap_remove(body)
    return true
  }

  me = @worn.get(name) else return command is :look | :notes | :offers
  match command {
    :look | :watch => return has(@bodies[me], 1, "stalk")
    :move(from, to) => {
      if not has(@bodies[me], 1, "claw") { return false }
      @bodies[me].swap(Int(from), Int(to))
    }
    :ask(local, sockets) => @ask(name, me, local, sockets)
    :offer(to, sockets) => {
      other = @worn.get(to) else return false
      if other == me { return false }
      @put(name, none, [Part { name, sockets }, Part { name: to, sockets }])
      (mine, theirs) = (listed(@bodies[me], sockets), listed(@bodies[other], sockets))
      @due[name] =
        "You make offer {@proposals_made} to {to}:\n  you'd give  {mine}\n  you'd get   {theirs}"
      @due[to] = "{name} makes you an offer:\n  you'd give  {theirs}\n  you'd get   {mine}"
      @due[to].add("\nTo agree: accept {@proposals_made}")
    }
    :chorus(local, parts) => return @propose(name, local, parts)
    :renew => return @renew(name)
    :accept(number) => return @accept(name, number)
    :decline(typed) => {
      var number = typed
      while @renewed_as.get(number) is some(next) { number = next }
      proposal = @proposals.get(number) else return false
      if not proposal.has(name) { return false }
      if number != typed { @late_declines += 1 }
      if proposal.from == name { return @allows(name, :withdraw) }
      @end_proposal(number, "{name} declines offer {number}.")
    }
    :withdraw => {
      number = @number_of(name) else return false
      @end_proposal(number, "Offer {number} is withdrawn.")
    }
    :home => {
      if not has(@bodies[me], 2, "fin") { return false }
      @at_home.push(me)
      @take_off(name)
    }
    :wear(_) | :me | :notes | :offers | :chores | :chat(_) => {}
  }

  true
}

// Checks the replies to a command that the model has just carried out.
fn Model.check_told(self, name: Str, command: Command, messages: [Message], has_risen: Bool) {
  match command {
    :ask(_, _) | :watch | :accept(_) if has_risen => for guest in guests {
      left = 16 - @water
      gauge = "Tide [{"~".repeat(@water)}{".".repeat(left)}] {left.with_noun("exchange", "exchanges")} left"
      is_at_risk = 1 <= left <= 3 and @worn.has(guest) and not @can(guest, :swim)
      warning = if is_at_risk { ". FIND TWO FINS!" } else { "" }
      expect told(messages, guest) == "{@due[guest]}\n{gauge}{warning}"
    }
    :ask(_, _)
        | :watch
        | :accept(_)
        | :offer(_, _)
        | :chorus(_, _)
        | :decline(_)
        | :withdraw
        | :renew => {
      expect messages.size == @due_first.size + @due.size
      for guest in guests {
        var texts = List<Text>()
        if @due_first.get(guest) is some(text) { texts.push(text) }
        if @due.get(guest) is some(text) { texts.push(text) }
        expect messages.filter(message => message.to == guest).map(message => copy message.text)
          == texts
      }
    }
    :notes => {
      notes = @notes(name).join("\n")
      expect told(messages, name)
        == if notes.is_empty() { "You haven't seen anyone make a request yet." } else { notes }
    }
    :offers => {
      entries = @proposals.keys().sorted().filter_map(number => @entry(name, number)).join("\n")
      expect told(messages, name)
        == if entries.is_empty() { "You have no open offers." } else { entries }
    }
    :look => {
      is_ashore = @worn.has(name)
      in_view = List.filled_by(11, body => body).filter(body => {
        is_worn = @worn.values().has(body)
        if is_ashore {
          body < 5 or is_worn
        } else {
          body >= 5 and not is_worn and not @at_home.has(body)
        }
      })

      expect limbs_in(told(messages, name)) == in_view.flat_map(body => copy @bodies[body])
    }
    :wear(_) | :me | :move(_, _) => expect limbs_in(told(messages, name)) == @bodies[@worn[name]]
    :home | :chores | :chat(_) => {}
  }
}

// Checks what everyone is told of the great chores when a body is taken. The model doesn't choose
// them, so it takes them from `board`, which has the open chores.
fn Model.count_wearers(edit self, board: [[Word?; 6]], messages: [Message]) {
  var news = List<Text>()
  if @worn.size > @most_worn and @worn.size == 2 {
    posted = board[@chores.size..]
    expect posted.size == @great_chores and posted.all(said => Word.all.all(word => said.has(word)))
    @chores.extend(posted)
    news.push(
      "The village posts {@great_chores.with_noun("great chore", "great chores")}, for 2 voices. Try: chores"
    )
  } else if @worn.size > @most_worn >= 2 {
    news.push("Each great chore now takes {@worn.size} voices.")
  }

  @most_worn = max(@most_worn, @worn.size)
  for name in guests {
    expect messages.filter(message => message.to == name)[1..].map(message => copy message.text)
      == news
  }
}

// The first message to this guest. Any others are about great chores, or the turn of the tide.
fn told(messages: [Message], name: Str) -> Text {
  (messages.first_where(message => message.to == name) else panic("{name} is told nothing")).text
}

fn limbs_in(text: Str) -> List<Kind> {
  text.words().filter_map(word => Kind.all.first_where(kind => kind.title == word))
}

// Returns the pearls that were brought home, if the tide has turned.
fn Model.end_tide(edit self) -> Int? {
  is_everyone_home = not @at_home.is_empty() and @worn.is_empty() and @abandoned.is_empty()
  if @water < 16 and not is_everyone_home { return none }

  swimmers = @worn.values().filter(body => has(@bodies[body], 2, "fin"))
  haul = (@at_home + swimmers).sum(body => @pearls[body])
  @strandings += @worn.size - swimmers.size
  if @most_worn >= 2 {
    is_perfect = @chores.is_empty() and @abandoned.is_empty() and swimmers.size == @worn.size
    if is_perfect and @great_chores < 5 { @great_chores += 1 }
    if not is_perfect and @great_chores > 1 { @great_chores -= 1 }
  }

  (@worn, @at_home, @abandoned, @proposals) = (Map(), [], Set(), Map())
  (@pearls, @water, @most_worn) = ([0; 11], 0, 0)
  haul
}

fn open_chores(village: Village) -> List<[Word?; 6]> {
  village.board.chores.filter(chore => not chore.is_done).map(chore => chore.request.words)
}

// Whatever the model says, nobody may be left counting on an offer that a command has ended.
fn check_endings(before: [Offer], village: Village, messages: [Message]) {
  for offer in before {
    if village.offers_of(offer.from).any(open => open.has_had(offer.number)) { continue }
    var signs: List<Text> = [
      "Offer {offer.number} is withdrawn.",
      " declines offer {offer.number}.",
      "You swim home",
      "is over ===",
      match offer.terms {
        :trade(trade) => "{offer.from} speaks to {trade.to}:"
        :chorus(chorus) => "{english.series(offer.parties())} speak to {chorus.listener.name}:"
      },
    ]
    for party in offer.parties() { signs.push("{party} swims home") }
    for party in offer.parties() {
      expect messages.any(
        message => message.to == party and signs.any(sign => message.text.contains(sign))
      )
    }
  }
}

fn compare(seed: Int, steps: Int, is_haggling: Bool = false) -> Model {
  var village = Village(seed, "mossy"), rng = random.new(seed)
  for name in guests { _ = play.arrive(edit village, name) }
  var model = Model {
    socket_of: Role.all.map(role => village.language.socket_for(role)),
    word_of: Kind.all.map(kind => village.language.word_for(kind)),
    bodies: bodies_of(village),
    chores: open_chores(village),
  }

  limbs = model.bodies.join([]).sorted_by(kind => Int(kind))
  var director = Director { is_haggling }
  for _ in 0..steps {
    chosen = Text(guests[rng.below(3)])
    if rng.below(60) == 0 {
      _ = play.depart(edit village, chosen)
      _ = play.arrive(edit village, chosen)
      if model.worn.get(chosen) is some(body) { model.abandoned.add(body) }
      model.take_off(chosen)
      _ = model.seen.swap_remove(chosen)
    }

    (name, command) = director.next_step(edit rng, model, chosen)
    open_before = guests.flat_map(guest => village.offers_of(guest))
    messages = play.run(edit village, name, command) catch refusal {
      if command is :withdraw { expect refusal.explain() == model.nothing_to_withdraw(name) }
      []
    }

    check_endings(open_before, village, messages)
    model.due.clear()
    model.due_first.clear()
    water = model.water
    is_allowed = model.allows(name, command)
    expect messages.any(message => message.to == name) == is_allowed
    if is_allowed {
      if command is :watch { model.overhear(told(messages, name), bodies_of(village)) }
      if command is :wear(_) { model.count_wearers(open_chores(village), messages) }
      model.check_told(name, command, messages, model.water > water)
    }

    was_group = model.most_worn >= 2
    if model.end_tide() is some(haul) {
      forecast = "The next tide has {model.great_chores} great chore"
      expect messages.count(message => message.text.contains(forecast))
        == if was_group { 3 } else { 0 }
      expect messages.count(message => message.text.contains("brought home: {haul}.")) == 3
      model.chores = open_chores(village)
    }

    for guest in guests {
      expect village.offers_of(guest).map(offer => offer.number) == model.numbers_for(guest)
    }

    expect bodies_of(village) == model.bodies
    expect model.bodies.join([]).sorted_by(kind => Int(kind)) == limbs
    expect open_chores(village) == model.chores and village.water == model.water
    for number in 1..=6 { expect village.pearls(number) == model.pearls[4 + number] }
    expect messages.all(message => not message.text.contains("\n\n"))
  }

  model
}

test "a village agrees with the model" (seed: Int) {
  _ = compare(seed, 150, is_haggling: each(false, true))
}

test "a long visit agrees too, and reaches every kind of event" {
  model = compare(1, 8000)
  expect model.chores_done > 50 and model.trades > 20 and model.strandings > 20
  expect model.shared_chores > 20 and model.great_chores_done > 5 and model.shortfalls > 2
  expect model.renewals > 50 and model.accepts_kept > 5 and model.accepts_lapsed > 5
}

test "a long haggle agrees too, and often declines by an old number" {
  expect compare(1, 8000, is_haggling: true).late_declines > 10
}
