// Plays random commands in a village and in the model, and compares the two after each one, along
// with what each guest was told.
import random
import ../command { Command }
import ../crowd { Local }
import ../english
import ../language { Role }
import ../limbs { Kind, Socket }
import ../offers { Offer }
import ../play { Message }
import ../village { Village }
import ./drawing { Director }
import ./rules { Choices, Event, Model, Remark, Words, guests, is_great }
import ./wording

test "a village agrees with the model" (seed: Int) {
  _ = compare(seed, 150, is_haggling: each(false, true))
}

test "a long visit agrees too, and reaches every kind of event" {
  tally = compare(1, 8000)
  expect tally.chores_done > 50 and tally.trades > 20 and tally.strandings > 20
  expect tally.shared_chores > 20 and tally.great_chores_done > 5 and tally.shortfalls > 2
  expect tally.renewals > 50 and tally.accepts_kept > 5 and tally.accepts_lapsed > 5
}

test "a long haggle agrees too, and often declines by an old number" {
  expect compare(1, 8000, is_haggling: true).late_declines > 10
}

fn compare(seed: Int, steps: Int, is_haggling: Bool = false) -> Tally {
  var village = Village(seed, "mossy"), rng = random.new(seed)
  for name in guests { _ = play.arrive(edit village, name) }
  var model = Model {
    socket_of: Role.all.map(role => village.language.socket_for(role)),
    word_of: Kind.all.map(kind => village.language.word_for(kind)),
    bodies: bodies_of(village),
    chores: open_chores(village),
  }

  limbs = all_limbs(model)
  var director = Director { is_haggling }, tally = Tally {}
  for _ in 0..steps {
    guest = guests[rng.below(3)]
    if rng.below(60) == 0 {
      _ = play.depart(edit village, guest)
      _ = play.arrive(edit village, guest)
      model.disconnect(guest)
    }

    (name, command) = director.next_step(edit rng, model, guest)
    play_in_both(edit village, edit model, edit tally, name, command)
    check_state(village, model)
    expect all_limbs(model) == limbs
  }

  tally
}

fn play_in_both(
  edit village: Village,
  edit model: Model,
  edit tally: Tally,
  name: Str,
  command: Command,
) {
  open_before = guests.flat_map(guest => village.offers_of(guest))
  messages = play.run(edit village, name, command) catch refusal {
    if command is :withdraw {
      expect refusal.explain() == wording.nothing_to_withdraw(model, name)
    }

    []
  }

  expect messages.all(message => guests.has(message.to) and not message.text.contains("\n\n"))
  check_endings(open_before, village, messages)

  answer = told(messages, name).first().map(text => copy text)
  remark = if command is :watch and answer is some(text) {
    read_remark(text, village)
  } else {
    none
  }

  outcome = model.carry_out(name, command, Choices { chores: open_chores(village), remark })
  expect (answer is none) == (outcome is none)
  if answer is some(text) and outcome is some(event) {
    check_answer(model, name, command, text)
    check_news(model, name, event, messages)
    tally.count(command, event)
  }

  if model.is_tide_over() {
    ending = model.end_tide(open_chores(village))
    forecast = "The next tide has {model.great_chores} great chore"
    expect messages.count(message => message.text.contains(forecast))
      == if ending.had_great_chores { 3 } else { 0 }
    expect messages.count(message => message.text.contains("brought home: {ending.haul}.")) == 3
    tally.strandings += ending.stranded
  }
}

// ## Reading the village

// The five locals, and then the six bodies for visitors.
fn bodies_of(village: Village) -> List<List<Kind>> {
  var bodies = Local.all.map(local => copy village.crowd.body(:local(local)).limbs[..])
  for number in 1..=6 {
    bodies.push(copy village.crowd.body(:visitor(number)).limbs[..])
  }

  bodies
}

fn open_chores(village: Village) -> List<Words> {
  village.board.chores.filter(chore => not chore.is_done).map(chore => chore.request.words)
}

fn told(messages: [Message], name: Str) -> List<Text> {
  messages.filter(message => message.to == name).map(message => copy message.text)
}

// Reads who spoke to whom, and with which sockets, from what the watcher was told. Nobody is told
// of a limb that the speaker moved first, so its body is found by undoing the swap.
fn read_remark(text: Str, village: Village) -> Remark {
  lines = text.lines()
  [speaker, listener] = lines[0].trim_suffix(":")
      .split_text(" speaks to ")
      .map(name => Local.from_name(name) else panic("{name} isn't a local"))
    else panic("that isn't a conversation: {text}")
  sockets = Socket.all.filter(socket => lines[1].contains(" {socket.name} "))
  speaking = Socket.all.map(socket => {
    holder = if sockets.has(socket) { listener } else { speaker }
    village.crowd.body(:local(holder)).limbs[Int(socket)]
  })

  Remark { speaker, speaking, listener, sockets }
}

fn limbs_in(text: Str) -> List<Kind> {
  text.words().filter_map(word => Kind.all.first_where(kind => kind.title == word))
}

// ## Checks

fn all_limbs(model: Model) -> List<Kind> { model.bodies.join([]).sorted_by(kind => Int(kind)) }

fn check_state(village: Village, model: Model) {
  for guest in guests {
    expect village.offers_of(guest).map(offer => offer.number) == model.numbers_for(guest)
  }

  expect bodies_of(village) == model.bodies
  expect open_chores(village) == model.chores and village.water == model.water
  for number in 1..=6 { expect village.pearls(number) == model.pearls[4 + number] }
}

// Checks a command that shows something to its own guest. `check_news` does the rest.
fn check_answer(model: Model, name: Str, command: Command, answer: Str) {
  match command {
    :notes => expect answer == wording.notes(model, name)
    :offers => expect answer == wording.offers(model, name)
    :look => expect limbs_in(answer) == in_view(model, name).flat_map(at => copy model.bodies[at])
    :wear(_) | :me | :move(_, _) => expect limbs_in(answer) == model.bodies[model.worn[name]]
    else => {}
  }
}

// The bodies that `look` shows: those in the square, or from the boat, those that are free.
fn in_view(model: Model, name: Str) -> List<Int> {
  List.filled_by(11, body => body).filter(body => {
    is_worn = model.worn.values().has(body)
    if model.worn.has(name) {
      body < 5 or is_worn
    } else {
      body >= 5 and not is_worn and not model.at_home.has(body)
    }
  })
}

fn check_news(model: Model, actor: Str, event: Event, messages: [Message]) {
  if event is :plain { return }

  // Everyone first hears that a body is taken, and a tide ends with its report and the beach.
  first = if event is :wore(_) { 1 } else { 0 }
  last = if model.is_tide_over() { 2 } else { 0 }
  for guest in guests {
    texts = told(messages, guest)
    expect texts[first..texts.size - last] == wording.news(model, actor, event, guest)
  }
}

// Whatever the model says, nobody may be left counting on an offer that a command has ended.
fn check_endings(before: [Offer], village: Village, messages: [Message]) {
  for offer in before {
    if village.offers_of(offer.from).any(open => open.has_had(offer.number)) { continue }
    var signs: List<Text> = [
      "Offer {offer.number} is withdrawn.",
      " declines offer {offer.number}.",
      "You swim home",
      "is over ===",
      match offer.terms {
        :trade(trade) => "{offer.from} speaks to {trade.to}:"
        :chorus(chorus) => "{english.series(offer.parties())} speak to {chorus.listener.name}:"
      },
    ]
    for party in offer.parties() { signs.push("{party} swims home") }
    for party in offer.parties() {
      expect messages.any(
        message => message.to == party and signs.any(sign => message.text.contains(sign))
      )
    }
  }
}

// ## Coverage

// How often each of the rarer things has happened, to show that random play reaches them.
data Tally {
  chores_done: Int = 0,
  shared_chores: Int = 0,
  great_chores_done: Int = 0,
  shortfalls: Int = 0,
  trades: Int = 0,
  strandings: Int = 0,
  renewals: Int = 0,
  accepts_kept: Int = 0,
  accepts_lapsed: Int = 0,
  late_declines: Int = 0,
}

fn Tally.count(edit self, command: Command, event: Event) {
  match event {
    :spoke(speech) if speech.payment is :shares(shares) => {
      @chores_done += 1
      if shares.size > 1 { @shared_chores += 1 }
      if is_great(speech.said) { @great_chores_done += 1 }
    }
    :spoke(speech) if speech.payment is :too_few_voices => @shortfalls += 1
    :traded(_) => @trades += 1
    :renewed(earlier, renewal) => {
      @renewals += 1
      @accepts_kept += renewal.accepted.size
      @accepts_lapsed += earlier.accepted.size - renewal.accepted.size
    }
    :declined(offer) | :withdrew(offer) => {
      if command is :decline(typed) and typed != offer.number { @late_declines += 1 }
    }
    else => {}
  }
}
