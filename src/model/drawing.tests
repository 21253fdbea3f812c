// Draws the commands for random play. Commands that are drawn blindly would hardly ever get a chore
// done or a chorus renewed, so guests often follow a plan.
import random
import ../command { Command }
import ../crowd { Local }
import ../limbs { Socket }
import ../offers { Parts }
import ./rules { Model, guests }

// A guest's name, and their command.
pub type Step = (Text, Command)

const no_parts = Parts { givers: [none, none, none, none, none, none] }

pub data Director { is_haggling: Bool, plan: List<Step> = [] }

// Usually the next step of a plan, if there is one, and otherwise a command of this guest's.
pub fn Director.next_step(edit self, edit rng: random.Rng, model: Model, name: Str) -> Step {
  command = suggest(model, edit rng, name)
  if @plan.is_empty() and model.worn.size > 2 and @is_haggling { @plan = haggle(model, edit rng) }
  if @plan.is_empty() and model.worn.size > 1 and rng.chance(0.1) {
    @plan = joint_chore(model, edit rng)
  }

  if @plan.is_empty() and model.worn.size > 2 and rng.chance(0.1) {
    @plan = muddle(model, edit rng)
  }

  if not @plan.is_empty() and rng.chance(0.85) { @plan.remove(0) } else { (name, command) }
}

// What a guest with no plan does, and how many times in 30.
table Impulse | odds: Int {
  wear        | 3
  watch       | 1
  look        | 1
  home        | 1
  withdraw    | 1
  offer       | 2
  accept      | 3
  ask         | 1
  chore       | 11
  notes       | 1
  me          | 1
  offers      | 1
  decline     | 1
  chorus      | 1
  renew       | 1
}

fn Impulse.draw(edit rng: random.Rng) -> Impulse {
  lots = Impulse.all.flat_map(impulse => List.filled(impulse.odds, impulse))
  lots[rng.below(lots.size)]
}

// One guest's command, with no thought of the next. They often answer an offer that's waiting.
fn suggest(model: Model, edit rng: random.Rng, name: Str) -> Command {
  sockets = rng.sample(Socket.all, rng.between(1, 6))
  local = Local.all[rng.below(5)]
  for number, proposal in model.proposals {
    if proposal.awaited().has(name) and rng.chance(0.5) { return :accept(number) }
    if proposal.from == name and rng.chance(0.2) { return :renew }
  }

  match Impulse.draw(edit rng) {
    :wear => :wear(rng.between(1, 6))
    :watch => :watch
    :look => :look
    :home => :home
    :withdraw => :withdraw
    :offer => :offer(guests[rng.below(3)], sockets)
    :accept => :accept(model.proposals_made - rng.below(2))
    :ask => :ask(local, sockets)
    :chore => step_toward_a_chore(model, name, local) else :ask(local, sockets)
    :notes => :notes
    :me => :me
    :offers => :offers
    :decline => :decline(model.proposals_made - rng.below(2))
    :chorus => {
      var parts = copy no_parts
      for socket in sockets { parts.givers[Int(socket)] = guests[rng.below(3)] }
      :chorus(local, parts)
    }
    :renew => :renew
  }
}

// The next `move` toward a chore that this guest has the limbs for, or else the `ask` itself.
fn step_toward_a_chore(model: Model, name: Str, local: Local) -> Command? {
  body = model.bodies[try model.worn.get(name)]
  chore = try model.chores.first_where(
    chore => chore.all(word => word is none or body.any(kind => word == model.word_of[Int(kind)]))
  )

  var needed = List<Socket>()
  for role, socket in model.socket_of {
    word = chore[role] else continue
    if model.word_of[Int(body[Int(socket)])] != word {
      from = Socket.all.first_where(
        from => model.word_of[Int(body[Int(from)])] == word and not needed.has(from)
      )
      return :move(from else panic("the body has each word"), socket)
    }

    needed.push(socket)
  }

  :ask(local, needed)
}

// The commands by which some of those ashore could do a chore together, if they have the limbs.
fn joint_chore(model: Model, edit rng: random.Rng) -> List<Step> {
  chore =
    (if rng.chance(0.3) { model.chores.last() } else { rng.choice(model.chores) }) else return []
  var bodies = copy model.bodies, steps = List<Step>(), voices = List<Text>()
  var parts = copy no_parts
  for role, socket in model.socket_of {
    word = chore[role] else continue
    var sources = List<(Text, Socket)>()
    for name, body in model.worn {
      for from in Socket.all {
        if model.word_of[Int(bodies[body][Int(from)])] == word and parts.giver(from) != name {
          sources.push((name, from))
        }
      }
    }

    (name, from) = rng.choice(sources) else return []
    if from != socket { steps.push((name, :move(from, socket))) }
    bodies[model.worn[name]].swap(Int(from), Int(socket))
    parts.givers[Int(socket)] = name
    voices.push_unique(name)
  }

  // It may be proposed before the limbs are in place, and renewed once they are.
  proposing: Step = (voices[0], :chorus(Local.all[rng.below(5)], parts))
  var number = model.proposals_made + 1
  if rng.chance(0.5) {
    at = rng.between(0, steps.size)
    steps.insert(at, proposing)
    if voices.size > 2 { steps.insert(at + 1, (voices[1], :accept(number))) }
    steps.push((voices[0], :renew))
    number += 1
  } else {
    steps.push(proposing)
  }

  for name in voices[1..] { steps.push((name, :accept(number))) }
  steps
}

// A chorus of all three that one voice accepts, and that's renewed after somebody's limbs move.
fn muddle(model: Model, edit rng: random.Rng) -> List<Step> {
  (voices, sockets) = (rng.sample(guests, 3), rng.sample(Socket.all, 3))
  var parts = copy no_parts
  for at, socket in sockets { parts.givers[Int(socket)] = voices[at] }
  (local, moved) = (Local.all[rng.below(5)], rng.sample(Socket.all, 2))
  [
    (voices[0], :chorus(local, parts)),
    (voices[1], :accept(model.proposals_made + 1)),
    (
      voices[rng.below(3)],
      if rng.chance(0.5) { :move(moved[0], moved[1]) } else { :ask(local, moved) },
    ),
    (voices[0], :renew),
    (voices[2], :accept(model.proposals_made + 2)),
    (voices[1], :accept(model.proposals_made + 2)),
  ]
}

// Offers that are made, replaced and renewed in any order, while guests back out by recent numbers.
fn haggle(model: Model, edit rng: random.Rng) -> List<Step> {
  var steps = List<Step>(), latest = model.proposals_made, makers = List<Text>()
  for _ in 0..10 {
    (names, sockets) = (rng.sample(guests, 3), rng.sample(Socket.all, 3))
    var parts = copy no_parts
    for at in 0..rng.between(2, 3) { parts.givers[Int(sockets[at])] = names[at] }
    command: Command = match rng.below(if makers.is_empty() { 3 } else { 10 }) {
      0 => :offer(names[1], sockets)
      1 | 2 => :chorus(:oolo, parts)
      3 | 4 | 5 => :renew
      6 => :withdraw
      else => :decline(latest - rng.below(4))
    }

    if command is :offer(_, _) | :chorus(_, _) | :renew { latest += 1 }
    if command is :offer(_, _) | :chorus(_, _) { makers.push(names[0]) }
    steps.push((if command is :renew { makers[rng.below(makers.size)] } else { names[0] }, command))
  }

  steps
}
