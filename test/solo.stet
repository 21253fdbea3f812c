// Plays the built server as a newcomer would, from its text alone: it watches until only one
// language fits, and then plans its requests. This shows that villages can be understood and won.
import exec
import net
import settings

const villages = 40
const sockets = ["crown", "left", "right", "chest", "back", "tail"]
const kinds = ["sail-fin", "whip-fin", "hook-claw", "comb-claw", "eye-stalk", "glow-stalk"]
const roles = ["deed", "thing", "tool", "place", "friend", "time"]
const words = ["water", "kelp", "fire", "stone", "song", "moon"]

// Sockets, kinds, roles and words are all positions in those lists.
data Pair { slot: Int, item: Int }
data Note { given: List<Pair>, meaning: List<Pair> }
data Language { socket_of: List<Int>, kind_of: List<Int> }
data Need { family: Int, count: Int }
data Chore { limbs: List<Pair>, need: Need }
data Scene { mine: List<Int>, locals: List<List<Int>>, chores: List<Chore> }

// Arrange my limbs as `hand`, and then swap these sockets with a local.
data Plan { hand: List<Int>, local: Int, sockets: List<Int> }

const swim = Need { family: 0, count: 2 }
const grip = Need { family: 1, count: 1 }

fn meets(body: [Int], need: Need) -> Bool {
  body.count(kind => kind / 2 == need.family) >= need.count
}

// ## Reading the server's text

fn read_message(server: net.Conn) -> Text {
  var text = List<u8>()
  while not text.ends_with("\n\n") { text.extend(server.next() else panic("the server hung up")) }
  text.utf8_lossy().trim_end()
}

fn send(server: net.Conn, line: Str) -> Text {
  server.add("{line}\n".bytes)
  read_message(server)
}

fn position(names: [Str], name: Str) -> Int { names.find(name) else panic("unknown: {name}") }

// Reads "crown sail-fin, tail eye-stalk" or "(deed: water, thing: fire)".
fn pairs(line: Str, slots: [Str], items: [Str]) -> List<Pair> {
  line.trim_chars(ascii_set(" =()")).replace(":", "").split(',').map(part => {
    [slot, item] = part.words().list() else panic("not a pair: {part}")
    Pair { slot: position(slots, slot), item: position(items, item) }
  })
}

fn read_notes(text: Str) -> List<Note> {
  text.lines()
    .chunks(2)
    .map(two => Note { given: pairs(two[0], sockets, kinds), meaning: pairs(two[1], roles, words) })
}

fn read_chores(text: Str, language: Language) -> List<Chore> {
  text.lines().chunks(3).map(three => {
    family = ["fin", "claw", "stalk"].find_where(name => three[2].contains(name))
      else panic("no need in: {three[2]}")
    limbs = pairs(three[1], roles, words)
      .map(pair => Pair { slot: language.socket_of[pair.slot], item: language.kind_of[pair.item] })
    Chore { limbs, need: Need { family, count: if three[2].contains("two") { 2 } else { 1 } } }
  })
}

fn read_bodies(square: Str) -> List<List<Int>> {
  square.lines()[1..7].map(line => line.words().list()[1..].map(kind => position(kinds, kind)))
}

// ## Working out the language

fn orderings(size: Int) -> List<List<Int>> {
  if size == 0 { return [[]] }
  orderings(size - 1).flat_map(
    shorter => List.filled_by(size, at => copy shorter[..at] + [size - 1] + shorter[at..])
  )
}

fn deduce(notes: [Note], ways: [List<Int>]) -> Language? {
  var fits = List<Language>()
  for socket_of in ways {
    has_the_sockets = notes.all(
      note => note.meaning.all(said => note.given.any(limb => limb.slot == socket_of[said.slot]))
    )
    if not has_the_sockets { continue }
    for kind_of in ways {
      explains = notes.all(note => note.meaning.all(said => note.given.has(Pair {
        slot: socket_of[said.slot],
        item: kind_of[said.item],
      })))

      if explains { fits.push(Language { socket_of, kind_of }) }
    }
  }

  if fits.is_empty() { panic("no language explains what the locals did") }
  if fits.size == 1 { fits[0] } else { none }
}

// ## Planning

fn Scene.after(self, plan: Plan) -> Scene {
  var next = Scene { ..self, mine: plan.hand }
  for socket in plan.sockets {
    swap(edit next.mine[socket], edit next.locals[plan.local][socket])
  }

  next.chores.retain(
    chore => not chore.is_said_by(plan.hand, plan.sockets)
      or not meets(next.locals[plan.local], chore.need)
  )
  next
}

fn Chore.is_said_by(self, hand: [Int], chosen: [Int]) -> Bool {
  chosen.size == @limbs.size
    and @limbs.all(limb => chosen.has(limb.slot) and hand[limb.slot] == limb.item)
}

// Every exchange that I could make next.
fn Scene.plans(self, ways: [List<Int>], with_sockets: [List<Int>]) -> List<Plan> {
  hands = if meets(@mine, grip) { ways } else { [List.filled_by(6, i => i)] }
  var plans = List<Plan>()
  for chosen in with_sockets {
    var offered = Set<List<Int>>()
    for way in hands {
      hand = way.map(from => @mine[from])
      given = chosen.map(socket => hand[socket])
      is_chore = @chores.any(chore => chore.is_said_by(hand, chosen))
      if not offered.add(given.sorted()) and not is_chore { continue }
      for local in 0..5 {
        plans.push(Plan { hand: copy hand, local, sockets: copy chosen })
      }
    }
  }

  plans
}

// Greedy: get a chore done, or else get nearer to one, and keep the last exchanges for fins.
fn Scene.promise(self, exchanges_left: Int) -> (Int, Int, Int) {
  fins = min(2, @mine.count(kind => kind / 2 == swim.family))
  is_safe = fins + exchanges_left >= 2
  nearest = @chores
      .map(chore => {
        missing = chore.limbs.count(limb => not @mine.has(limb.item))
        has_helper = @locals.any(local => {
          var helper = copy local
          for limb in chore.limbs { helper[limb.slot] = limb.item }
          meets(helper, chore.need)
        })

        missing + (if has_helper { 0 } else { 1 }) + (if meets(@mine, grip) { 0 } else { 1 })
      })
      .min()
    else (2 - fins)
  (if is_safe { 1 } else { 0 }, -@chores.size, 10 * -nearest + Set.of(@mine).size)
}

// ## Playing

fn carry_out(server: net.Conn, mine: [Int], plan: Plan) -> Text {
  var hand = copy mine
  for to in 0..6 {
    if hand[to] == plan.hand[to] { continue }
    from = to + (hand[to..].find(plan.hand[to]) else panic("a plan uses my limbs"))
    _ = send(server, "move {sockets[from]} {sockets[to]}")
    hand.swap(from, to)
  }

  local = ["oolo", "mott", "brill", "zeb", "ixie"][plan.local]
  send(server, "ask {local} {plan.sockets.map(socket => sockets[socket]).join(" ")}")
}

// Returns the number of exchanges that were to spare, if the tide was perfect.
fn play(server: net.Conn, village: Str, ways: [List<Int>]) -> Int? {
  _ = read_message(server)
  gauge = send(server, "join {village} ann").cut_last('[').1 else panic("there's no tide")
  _ = send(server, "wear 1")

  var left = gauge.count("."), known: Language? = none
  while known is none {
    _ = send(server, "watch")
    left -= 1
    known = deduce(read_notes(send(server, "notes")), ways)
  }

  language = known else panic("the loop has ended")
  bodies = read_bodies(send(server, "look"))
  chores = read_chores(send(server, "chores"), language)
  var scene = Scene { mine: bodies[5], locals: copy bodies[..5], chores }
  subsets = List.filled_by(63, mask => [0, 1, 2, 3, 4, 5].filter(s => (((mask + 1) >> s) & 1) == 1))
  while left > 1 and not (scene.chores.is_empty() and meets(scene.mine, swim)) {
    left -= 1
    plans = scene.plans(ways, subsets)
    plan = plans.max_by(plan => scene.after(plan).promise(left - 1)) else panic("there's a plan")
    reply = carry_out(server, scene.mine, plan)
    next = scene.after(plan)
    if reply.contains("GONG!") != (next.chores.size < scene.chores.size) {
      panic("in {village}, a request didn't do what the language says: {reply}")
    }

    scene = next
    square = send(server, "look")
    if not square.starts_with("You can't see")
        and read_bodies(square) != copy scene.locals + [copy scene.mine] {
      panic("in {village}, the limbs aren't where they should be: {square}")
    }
  }

  var ending = send(server, "home")
  if not ending.starts_with("You swim home") { return none }
  while not ending.contains("Pearls brought home") { ending = read_message(server) }
  if ending.contains("A PERFECT TIDE!") != scene.chores.is_empty() {
    panic("wrong ending: {ending}")
  }

  if scene.chores.is_empty() { left } else { none }
}

fn main() {
  program = Env.get("PROGRAM") else panic("PROGRAM isn't set")
  port = settings.port("PORT") else panic("PORT isn't set")
  command = exec.any_program(program, ["--listen", "127.0.0.1:{port}", "--seed", "7"])
  :started(process) = exec.start(command, exec.Start { output: :pipe, error: :inherit })
    else panic("the server didn't start")
  if Exec.stream(process, :output)?.next() is none { panic("the server didn't start") }

  ways = orderings(6)
  var spare = List<Int>()
  for number in 0..villages {
    if play(net.connect("127.0.0.1", port), "v{number}", ways) is some(left) { spare.push(left) }
  }

  Console.print(
    "{spare.size} of {villages} were perfect, with this many to spare: {spare.sorted()}"
  )
  if spare.size < villages * 3 / 4 { panic("the game has become too hard to win") }
  if exec.stop(process, :term, 10s) is not :exited(0) { panic("the server didn't stop cleanly") }
}
