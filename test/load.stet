// Runs the built server at its limits: full villages whose guests all act at once, a guest who
// doesn't read, and more villages than it keeps.
import exec
import net
import settings
import tasks

const busy_villages = 25
const guests_each = 12
const rounds = 60
const sockets = ["crown", "left", "right", "chest", "back", "tail"]
const locals = ["oolo", "mott", "brill", "zeb", "ixie"]

// Sends the lines, and returns all that arrives until `marker` has.
fn send(server: net.Conn, lines: Str, marker: Str) -> Text {
  server.add("{lines}\n".bytes)
  var text = List<u8>()
  while not text.contains(marker) {
    text.extend(server.next() else panic("the server hung up: {text.utf8_lossy()}"))
  }

  text.utf8_lossy()
}

// Once the server hangs up, the guest's place is free.
fn quit(server: net.Conn) {
  _ = send(server, "quit", "Goodbye.")
  while server.next() is not none {}
}

fn act(port: net.Port, village: Int, guest: Int) {
  server = net.connect("127.0.0.1", port)
  _ = send(server, "join busy{village} g{guest}", "drops anchor")
  for round in 0..rounds {
    socket = sockets[Random.below(6)]
    lines = [
      "wear {1 + Random.below(6)}",
      "ask {locals[Random.below(5)]} {socket}",
      "offer g{Random.below(guests_each)} {socket}",
      "accept {Random.below(20)}",
      "chorus {locals[Random.below(5)]} g{guest} crown left, g{Random.below(guests_each)} back",
      "renew",
      "decline {Random.below(20)}",
      "offers",
      "watch",
      "notes",
      "chat {"x".repeat(480)} round {round} of g{guest}.",
    ]
    _ = send(server, lines.join("\n"), "round {round} of g{guest}.")
  }

  quit(server)
}

// Has six guests with the longest names each propose a chorus of all six, and speak those in turn,
// renewing each before its last accept. Every tide has room for eight.
fn sing(port: net.Port, village: Str) {
  names = List.filled_by(6, index => "{index}".repeat(20))
  parts = List.filled_by(6, index => "{names[index]} {sockets[index]}").join(", ")
  servers = names.map(name => {
    server = net.connect("127.0.0.1", port)
    _ = send(server, "join {village} {name}", "drops anchor")
    server
  })

  var number = 0
  for round in 0..24 {
    for index, server in servers {
      _ = send(server, "wear {index + 1}\nchat ashore {round}", "<{names[index]}> ashore {round}")
    }

    for server in servers {
      number += 1
      _ = send(server, "chorus {locals[round % 5]} {parts}", "Offer {number}, ")
    }

    listed = send(servers[0], "offers\nchat listed", "> listed")
    if listed.count("Offer {number - 5}, ") != 1 { panic("a chorus is missing: {listed}") }
    for index in 0..4 {
      _ = send(servers[index], "accept {number}", "{names[index]} accepts")
    }

    number += 1
    renewed = send(servers[5], "renew\nchat renewed {round}", "> renewed {round}")
    terms = renewed.cut_text("Offer {number}, ").1 else panic("it wasn't renewed: {renewed}")
    if not terms.contains("Yet to accept: {names[4]}.") { panic("an accept was lost: {renewed}") }

    gauge = "] {14 - 2 * (round % 8)} exchanges left"
    _ = send(servers[4], "accept {number}", gauge)
  }

  for server in servers { quit(server) }
}

// Floods a guest with more than the system's buffers hold. She backs out of an offer without
// reading, and then asks for 20 MB of answers.
fn flood(port: net.Port) {
  (ann, bob) = (net.connect("127.0.0.1", port), net.connect("127.0.0.1", port))
  _ = send(bob, "join flooded bob\nwear 2", "You pull on")
  _ = send(ann, "join flooded ann\nwear 1\noffer bob crown", "You make offer 1")
  for _ in 0..400 {
    _ = send(bob, "{"chat {"x".repeat(500)}\n".repeat(100)}chat more", "> more")
  }

  tasks.limit_waits(20s, () => {
    ann.add("look\nme\nwithdraw\n{"rules\n".repeat(10_000)}quit\n")
    _ = send(bob, "", "Offer 1 is withdrawn.")
    _ = send(bob, "accept 1", "You have no such offer.")
  })

  var told = List<u8>()
  while ann.next() is some(bytes) { told.extend(bytes) }
  text = told.utf8_lossy()
  answers = text.cut_text("missed some news").1 else panic("the flood was too small")
  if answers.count("HOW TO PLAY") != 10_000 or not answers.ends_with("Goodbye.\n\n") {
    panic("some of her lines weren't answered")
  }

  quit(bob)
}

// Counts each kind of limb, on the beach and then in the square, as a new tide begins.
fn census(port: net.Port, village: Str) -> List<Int> {
  server = net.connect("127.0.0.1", port)
  _ = send(server, "join {village} counter", "left\n\n")
  var text = Text()
  while not text.contains("is over ===") {
    text = send(server, "wear 1\nask oolo crown\nchat next", "<counter> next")
  }

  beach = send(server, "look\nchat next", "<counter> next")

  // Any body with a stalk can see the locals.
  row = beach.lines().first_where(line => line.contains("-stalk")) else panic("no body can see")
  square = send(server, "wear {row[..1]}\nlook\nchat next", "<counter> next")
  quit(server)
  rows = beach.lines()[2..8] + square.lines().filter(line => locals.has(line.cut(' ').0))
  if rows.size != 11 { panic("there should be eleven bodies: {rows}") }
  ["sail", "whip", "hook", "comb", "eye", "glow"].map(kind => rows.sum(line => line.count(kind)))
}

fn main() {
  program = Env.get("PROGRAM") else panic("PROGRAM isn't set")
  port = settings.port("PORT") else panic("PORT isn't set")
  command = exec.any_program(program, ["--listen", "127.0.0.1:{port}"])
  :started(process) = exec.start(command, exec.Start { output: :pipe, error: :inherit })
    else panic("the server didn't start")
  if Exec.stream(process, :output)?.next() is none { panic("the server didn't start") }

  before = List.filled_by(busy_villages, village => census(port, "busy{village}"))
  _ = tasks.map_index(busy_villages * guests_each, i => act(port, i / guests_each, i % guests_each))
  _ = tasks.map_index(busy_villages, village => sing(port, "choir{village}"))
  after = List.filled_by(busy_villages, village => census(port, "busy{village}"))
  if after != before or before[0].sum() != 66 { panic("limbs were {before}, and are {after}") }

  flood(port)
  for village in 0..10_100 {
    _ = send(net.connect("127.0.0.1", port), "join v{village} ann\nwear 1\nwatch", "speaks to")
  }

  if exec.stop(process, :term, 10s) is not :exited(0) { panic("the server didn't stop cleanly") }
}
