// These tests run the real main on a simulated network and clock, so a wait takes no time and a
// race can be repeated.
import net
import tasks
import server/scenarios { checkpoint, close, send_sigterm, wait, write_bytes }
import ./help
import ./views
import ./village { Village }

fn with_server(scenario: fn()) {
  scenarios.run(main, settings: ["--listen", "127.0.0.1:8090"], scenario)
}

// Sends text on the named connection, which stays open, and returns what arrives within a second.
fn exchange(connection: Str, text: Str) -> Text {
  write_bytes(connection, text, 1s).bytes().utf8_lossy()
}

fn send(connection: Str, line: Str) -> Text { exchange(connection, "{line}\n") }

fn receive(connection: Str) -> Text { exchange(connection, "") }

// Joins on a connection that has the guest's name.
fn join(village: Str, name: Str) {
  expect send(name, "join {village} {name}").contains("Your boat drops anchor off {village}.")
}

// With a name of three letters, a chat of this is sent as 512 bytes.
fn numbered(number: Int) -> Text { "{number}".pad_end(504, 'x') }

// The whole messages in which this guest chats.
fn messages_from(name: Str, text: Str) -> List<Text> {
  messages = text.split_text("\n\n").map(message => Text(message))
  messages[..messages.size - 1].filter(message => message.starts_with("<{name}> "))
}

// Sends long chats, 100 every tenth of a second, and expects each hundred to be answered at once.
// Returns all that the sender was told meanwhile.
fn flood_from(name: Str, chats: Int) -> Text {
  var told = ""
  for _ in 0..chats / 100 {
    reply = exchange(name, "chat {numbered(0)}\n".repeat(100))
    expect messages_from(name, reply).size == 100
    told.add(reply)
  }

  told
}

test "chat reaches the guests of one village" with scenarios {
  with_server(() => {
    join("mossy", "ann")
    join("mossy", "bob")
    join("sandy", "cat")
    expect receive("ann") == "bob climbs into the boat.\n\n"
    expect send("bob", "chat Hi, Ann\r") == "<bob> Hi, Ann\n\n"
    expect receive("ann") == "<bob> Hi, Ann\n\n"
    expect receive("cat") == ""
  })
}

test "a mistake is explained, and the player can go on" with scenarios {
  with_server(() => {
    expect receive("ann").starts_with("LEND ME YOUR ARM\n")
    expect send("ann", "dance") == "That isn't a command. Try: help\n\n"
    expect send("ann", "chat hi") == "Join a village first: join VILLAGE NAME\n\n"
    expect send("ann", "help").starts_with("join VILLAGE NAME ")
    rules = send("ann", "rules")
    expect rules.contains("Everyone shares 16 exchanges")
    expect rules.contains("\nCHORUSES ") and rules.contains("\nGREAT CHORES ")
    expect rules.contains(" renew ")
    for verb in ["chorus", "decline", "offers", "renew"] {
      expect send("ann", "help").contains("\n{verb} ")
    }

    join("mossy", "ann")
    expect send("ann", "rules") == rules
    expect send("ann", "join sandy ann").starts_with("You've joined a village already.")
    expect send("ann", "chat") == "Write it like this: chat TEXT\n\n"

    reply = write_bytes("ann", "chat bye\nquit\nchat again\n", 1s)
    expect reply.bytes() == "<ann> bye\n\nGoodbye.\n\n"
    expect reply.is_closed()
  })
}

test "help, rules, a blank line and quit work alike before and after joining" with scenarios {
  with_server(() => {
    _ = receive("ann")
    if each(false, true) { join("mossy", "ann") }
    for (line, start) in [("help", "join VILLAGE NAME "), ("rules", "HOW TO PLAY\n")] {
      text = send("ann", line)
      expect text.starts_with(start) and text.ends_with("\n\n") and text.count("\n\n") == 1
    }

    expect send("ann", " ") == ""
    reply = write_bytes("ann", "quit\nhelp\n", 1s)
    expect reply.bytes() == "Goodbye.\n\n" and reply.is_closed()
  })
}

test "lines that arrive together are answered in order, before and after joining" with scenarios {
  with_server(() => {
    lines = "help me\nme\nquit now\njoin mossy ann\nrules please\nme\nquit now\nquit\nhelp\n"
    reply = write_bytes("ann", lines, 1s)
    messages: List<Text> = [
      help.welcome,
      help.commands(),
      "Join a village first: join VILLAGE NAME",
      "Write it like this: quit",
      "Your boat drops anchor off mossy.\n{views.beach(Village(0, "mossy"))}",
      help.rules(),
      "You have no body. Try: look",
      "Write it like this: quit",
      "Goodbye.",
    ]
    expect reply.bytes().utf8_lossy() == "{messages.join("\n\n")}\n\n" and reply.is_closed()
  })
}

// README.md shows this visit, so change the two together.
test "the first visit goes as README.md shows it" with scenarios {
  with_server(() => {
    for line in ["join mossy ann", "wear 1", "chores"] { _ = send("ann", line) }
    expect send("ann", "watch").trim_end().lines() == [
      "oolo speaks to mott:",
      "  given     left eye-stalk, back hook-claw, tail whip-fin",
      "  returned  left eye-stalk, back hook-claw, tail comb-claw",
      "mott hurries off to toast the statues for the divers.",
      "  (deed: fire, thing: stone, friend: water)",
      "Tide [~...............] 15 exchanges left",
    ]

    for line in ["move left back", "move left crown", "move left chest"] { _ = send("ann", line) }
    expect send("ann", "ask mott back left crown").trim_end().lines() == [
      "You speak to mott:",
      "  given     crown hook-claw, left eye-stalk, back sail-fin",
      "  returned  crown hook-claw, left eye-stalk, back hook-claw",
      "mott hurries off to tune the statues with embers.",
      "  (deed: song, thing: stone, tool: fire)",
      "You can no longer swim: that takes two fins.",
      "GONG! ann earns 3 pearls for: tune the statues with embers.",
      "Tide [~~..............] 14 exchanges left",
    ]

    _ = send("ann", "ask mott back")
    expect send("ann", "home").starts_with("You swim home with 3 pearls.\n\n=== Tide 1 is over ===")
  })
}

test "one of those who want a name at once gets it" with scenarios {
  with_server(() => {
    replies = simulate(only: [], () => tasks.map_index(3, i => send("c{i}", "join mossy ann")))
    expect replies.count(reply => reply.contains("drops anchor")) == 1
    expect replies.count(reply => reply.contains("has that name already")) == 2
  })
}

test "a name is free again however its connection ends" with scenarios {
  with_server(() => {
    join("mossy", "ann")
    close("ann")
    join("mossy", "ann")
    expect send("ann", "a".repeat(600)) == "That line is over 512 bytes. Goodbye.\n\n"
    close("ann")
    join("mossy", "ann")
    wait(61m, jumps: 5)
    expect receive("ann") == "You've been still for too long. Goodbye.\n\n"
    expect send("other", "join mossy ann").contains("drops anchor")
  })
}

test "the seed decides a village" with scenarios {
  seed = each(0, 1, 7, -3, Int.max_value())
  scenarios.run(main, settings: ["--listen", "127.0.0.1:8090", "--seed", "{seed}"], () => {
    reply = send("ann", "join mossy ann")
    expect reply.contains(views.beach(Village(seed, "mossy")))
    expect reply.contains(views.beach(Village(0, "mossy"))) == (seed == 0)
  })
}

const too_still = "You've been still for too long. Goodbye.\n\n"

test "a player has five minutes of silence before joining" with scenarios {
  with_server(() => {
    _ = receive("ann")
    wait(290s)
    expect receive("ann") == ""
    wait(20s)
    expect receive("ann") == too_still
  })
}

test "a guest has an hour of silence, even partway through a line" with scenarios {
  with_server(() => {
    join("mossy", "ann")
    wait(59m, jumps: 5)
    expect send("ann", "chat still here") == "<ann> still here\n\n"
    expect exchange("ann", each("", "chat and")) == ""
    wait(59m, jumps: 5)
    expect receive("ann") == ""
    wait(2m)
    expect receive("ann") == too_still
  })
}

test "a line may have 512 bytes, and no more" with scenarios {
  with_server(() => {
    join("mossy", "ann")
    text = "x".repeat(512 - "chat ".size)
    expect send("ann", "chat {text}") == "<ann> {text}\n\n"
    expect send("ann", "chat {text}x") == "That line is over 512 bytes. Goodbye.\n\n"
  })
}

test "a guest who stops reading holds nobody up, and is dropped after an hour" with scenarios {
  with_server(() => {
    join("mossy", "deaf")
    join("mossy", "ann")
    expect flood_from("ann", 400) == "<ann> {numbered(0)}\n\n".repeat(400)

    wait(59m, jumps: 5)
    expect send("ann", "chat still here") == "<ann> still here\n\n"
    wait(2m)
    expect receive("ann") == "deaf has gone.\n\n"
  })
}

test "a shutdown isn't held up by a guest who has stopped reading" with scenarios {
  with_server(() => {
    for name in ["ann", pest] { join("mossy", name) }
    pester(:chat)
    since = checkpoint()
    send_sigterm()
    expect since.exit_codes() == [0]
    expect checkpoint().at - since.at < 5000
  })
}

test "a shutdown doesn't wait for an idle guest" with scenarios {
  with_server(() => {
    join("mossy", "ann")
    since = checkpoint()
    send_sigterm()
    expect since.exit_codes() == [0]
    expect checkpoint().at - since.at < 1000
    expect receive("ann") == "The server is stopping. Goodbye.\n\n"
  })
}

test "one of those who reach for a body at once gets it" with scenarios {
  with_server(() => {
    for i in 0..3 { join("mossy", "v{i}") }
    replies = simulate(only: [], () => tasks.map_index(3, i => send("v{i}", "wear 2")))
    expect replies.count(reply => reply.contains("You pull on body 2")) == 1
    expect replies.count(reply => reply.contains("That body isn't free.")) == 2
  })
}

// Joins, and takes the body with this number.
fn go_ashore(name: Str, number: Int) {
  join("mossy", name)
  expect send(name, "wear {number}").contains("You pull on body {number}")
}

// The limbs in one socket of everyone in the square, sorted.
fn column(square: Str, socket: Int) -> List<Text> {
  square.lines()
    .filter(line => line.contains("-fin") or line.contains("-claw"))
    .map(line => Text(line.words().list()[1 + socket]))
    .sorted()
}

test "a limb that's wanted three ways at once goes one way" with scenarios {
  with_server(() => {
    for index, name in ["ann", "bob", "cat"] { go_ashore(name, index + 1) }
    _ = send("ann", "offer bob crown left")
    _ = send("cat", "offer ann crown left")
    _ = receive("ann")
    before = send("ann", "look")

    lines = [("bob", "accept 1"), ("ann", "accept 2"), ("cat", "ask mott crown left")]
    replies = simulate(only: [], () => tasks.map(lines, ((name, line)) => send(name, line)))
    _ = receive("ann")
    after = send("ann", "look")

    // Either of the others spoils offer 2, and offer 2 spoils offer 1.
    expect replies.count(reply => reply.contains("Limbs have moved")) == 1
    expect after.contains("14 exchanges left")
    for socket in 0..6 { expect column(after, socket) == column(before, socket) }
    expect column(after, 0).size == 8
  })
}

test "an offer that's accepted as it's replaced swaps only what was shown" with scenarios {
  with_server(() => {
    for index, name in ["ann", "bob"] { go_ashore(name, index + 1) }
    _ = send("ann", "offer bob back")
    _ = receive("bob")
    lines = [("ann", "offer bob crown"), ("bob", "accept 1")]
    replies = simulate(only: [], () => tasks.map(lines, ((name, line)) => send(name, line)))
    was_refused = replies[1].contains("You have no such offer.")
    expect replies[1].contains("ann speaks to bob:") != was_refused

    _ = receive("bob")
    body = send("bob", "me")
    expect body.contains("crown: glow-stalk")
    expect body.contains(if was_refused { "back: whip-fin" } else { "back: hook-claw" })
  })
}

test "an offer that's accepted as it's renewed never swaps a limb that wasn't shown"
    with scenarios {
  line = each("offer bob back", "chorus mott ann back, bob left")
  with_server(() => {
    for index, name in ["ann", "bob"] { go_ashore(name, index + 1) }
    _ = send("ann", line)
    _ = send("ann", "move back crown")
    _ = receive("bob")
    lines = [("ann", "renew"), ("bob", "accept 1")]
    replies = simulate(only: [], () => tasks.map(lines, ((name, typed)) => send(name, typed)))
    expect replies[1].contains("no such offer") != replies[1].contains("Limbs have moved")
    expect send("bob", "look").contains("16 exchanges left")
    expect send("bob", "accept 2").contains("back whip-fin")
  })
}

test "accepts that cross with a renewal either stand or are refused" with scenarios {
  with_server(() => {
    for i in 0..6 { go_ashore("v{i}", i + 1) }
    _ = send("v5", "chorus mott v0 crown, v1 left, v2 right, v3 chest, v4 back, v5 tail")
    lines = ["accept 1", "accept 1", "accept 1", "accept 1", "offers", "renew"]
    replies = simulate(only: [], () => tasks.map_index(6, i => send("v{i}", lines[i])))
    for i in 0..4 {
      was_late = replies[i].contains("You have no such offer.")
      expect send("v{i}", "accept 2").contains("You've accepted that already.") != was_late
    }

    last = send("v4", "accept 2")
    expect last.count("speak to mott:") == 1 and last.ends_with("14 exchanges left\n\n")
  })
}

test "a decline that crosses with a renewal always ends the chorus" with scenarios {
  with_server(() => {
    for index, name in ["ann", "bob", "cat"] { go_ashore(name, index + 1) }
    _ = send("ann", "chorus oolo ann crown, bob left, cat tail")
    _ = send("bob", "accept 1")
    lines = [("ann", "renew\nrenew"), ("bob", "decline 1")]
    replies = simulate(only: [], () => tasks.map(lines, ((name, line)) => send(name, line)))
    expect replies[1].contains("bob declines offer")
    expect send("cat", "offers").ends_with("You have no open offers.\n\n")
  })
}

test "a chorus whose voices all accept at once is spoken once" with scenarios {
  with_server(() => {
    for i in 0..6 { go_ashore("v{i}", i + 1) }
    _ = send("v5", "chorus mott v0 crown, v1 left, v2 right, v3 chest, v4 back, v5 tail")
    _ = simulate(only: [], () => tasks.map_index(5, i => send("v{i}", "accept 1\naccept 1")))
    news = receive("v5")
    expect news.count("accepts offer 1.") == 4 and news.count("speak to mott:") == 1
    expect news.ends_with("14 exchanges left\n\n")
    expect send("v5", "look").lines()[2].words().list()
      == ["mott", "whip-fin", "sail-fin", "glow-stalk", "sail-fin", "glow-stalk", "hook-claw"]
  })
}

test "a voice who backs out as the last one accepts gives their whole part, or nobody gives any"
    with scenarios {
  line = each("decline 1", "move left tail", "home", "quit")
  with_server(() => {
    for index, name in ["ann", "bob", "cat"] { go_ashore(name, index + 1) }
    _ = send("ann", "chorus oolo ann crown, bob left, cat tail")
    _ = send("bob", "accept 1")
    lines = [("bob", line), ("cat", "accept 1")]
    replies = simulate(only: [], () => tasks.map(lines, ((name, typed)) => send(name, typed)))
    was_spoken = replies[1].contains("speak to oolo:")
    expect was_spoken != (replies[1].contains("no such offer") or replies[1].contains("Limbs have"))

    _ = receive("ann")
    square = send("ann", "look")
    expect square.contains(if was_spoken { "14 exchanges left" } else { "16 exchanges left" })
    expect square.lines()[1].words().list()[1..]
      == if was_spoken {
        ["whip-fin", "sail-fin", "glow-stalk", "sail-fin", "whip-fin", "comb-claw"]
      } else {
        ["glow-stalk", "eye-stalk", "glow-stalk", "sail-fin", "whip-fin", "hook-claw"]
      }
  })
}

test "guests who take bodies at once get one great chore, for all their voices" with scenarios {
  with_server(() => {
    for name in ["ann", "v0", "v1", "v2"] { join("mossy", name) }
    _ = simulate(only: [], () => tasks.map_index(3, i => send("v{i}", "wear {i + 1}")))
    news = receive("ann")
    expect news.count("The village posts") == 1 and news.count("now takes 3 voices") == 1
    board = send("ann", "chores")
    expect board.count("[ ]") == 7 and board.contains("for 3 voices")
  })
}

test "only one of those who want a tide's last exchange gets it" with scenarios {
  with_server(() => {
    for i in 0..3 { go_ashore("v{i}", i + 1) }
    _ = exchange("v0", "watch\n".repeat(15))
    replies = simulate(only: [], () => tasks.map_index(3, i => send("v{i}", "ask mott tail")))
    expect replies.count(reply => reply.contains("You speak to mott")) == 1
    expect replies.count(reply => reply.contains("You have no body.")) == 2
    expect replies.all(reply => reply.count("=== Tide 1 is over ===") == 1)
  })
}

test "a player who is cut off can come back and carry on" with scenarios {
  with_server(() => {
    go_ashore("ann", 1)
    _ = send("ann", "ask mott back left")
    before = send("ann", "look")
    close("ann")
    go_ashore("ann", 1)
    expect send("ann", "look") == before
  })
}

test "a request that's cut off swaps nothing" with scenarios {
  with_server(() => {
    go_ashore("ann", 1)
    before = send("ann", "look")
    expect exchange("ann", "ask mott back left") == ""
    close("ann")
    go_ashore("ann", 1)
    expect send("ann", "look") == before
  })
}

test "a flood of chat doesn't take a guest's body and pearls from her" with scenarios {
  with_server(() => {
    go_ashore("ann", 1)
    _ = exchange("ann", "move left back\nmove left crown\nmove left chest\n")
    expect send("ann", "ask mott back left crown").contains("ann earns 3 pearls")

    // She reads all that she's sent, but not as fast as mal can write.
    join("mossy", "mal")
    for _ in 0..3 {
      _ = flood_from("mal", 400)
      for name in ["ann", "mal"] { _ = receive(name) }
      expect send("mal", "wear 1") == "That body isn't free.\n\n"
    }

    expect send("ann", "me").ends_with("You carry 3 pearls.\n\n")
  })
}

// The ways in which one guest can cause news for another.
type Nuisance = chat | offers | choruses | renewals | requests | watching | swimming | rejoining

const pest = "the-longest-of-names"

// Has the pest cause more news than the network and an outbox can hold between them.
fn pester(nuisance: Nuisance) {
  (lines, times) = match nuisance {
    :chat => {
      _ = flood_from(pest, 300)
      return
    }
    :offers => ("wear 2\noffer ann crown left right chest back tail\nwithdraw", 500)
    :choruses => ("wear 2\nchorus mott {pest} crown left right, ann chest back tail", 500)
    :renewals => ("wear 2\noffer ann crown left right chest back tail\nrenew\nrenew", 200)
    :requests => ("wear 2\nask mott tail", 1000)
    :watching => ("wear 2\nwatch", 1000)
    :swimming => ("wear 2\nhome", 200)
    :rejoining => {
      for _ in 0..1800 {
        close(pest)
        _ = send(pest, "join mossy {pest}")
      }

      return
    }
  }

  for _ in 0..times / 100 { _ = exchange(pest, "{lines}\n".repeat(100)) }
}

test "nothing that another guest does ends a visit before its hour of silence" with scenarios {
  (nuisance, pause) = (each(Nuisance.all), each(1s, 50m))
  with_server(() => {
    join("mossy", pest)

    // If she were ashore, the pest's swim wouldn't turn the tide.
    if nuisance is :swimming { join("mossy", "ann") } else { go_ashore("ann", 1) }
    pester(nuisance)
    wait(pause, jumps: 5)

    expect receive("ann").count("missed some news") == 1
    expect send("ann", "chat still here") == "<ann> still here\n\n"
    expect receive(pest).ends_with("<ann> still here\n\n")
  })
}

// Joins on a bare socket, since a named connection reads whenever it writes.
fn go_ashore_unread(name: Str, number: Int) -> net.Conn {
  socket = net.connect("127.0.0.1", 8090)
  socket.add("join mossy {name}\nwear {number}\n")
  expect catch_up(socket).contains("You pull on body {number}")
  socket
}

// Reads until nothing has arrived for a second.
fn catch_up(socket: net.Conn) -> Text {
  var bytes = List<u8>()
  while tasks.limit_waits(1s, () => Net.read(socket, edit bytes, 1 << 16)) is :ok(_) {}
  bytes.utf8_lossy()
}

const missed = "You fell too far behind, and missed some news. Try: me, look, chores, notes\n\n"

test "a flood doesn't hold back a guest's withdrawal" with scenarios {
  with_server(() => {
    ann = go_ashore_unread("ann", 1)
    go_ashore("bob", 2)
    _ = catch_up(ann)
    ann.add("look\nme\n")
    unchanged = catch_up(ann)
    expect unchanged.contains("16 exchanges left") and unchanged.contains("You can swim")

    ann.add("offer bob crown\n")
    _ = flood_from("bob", 2000)
    ann.add("look\nme\nwithdraw\n")
    expect receive("bob") == "Offer 1 is withdrawn.\n\n"
    expect send("bob", "accept 1") == "You have no such offer.\n\n"
    expect catch_up(ann).ends_with("{missed}{unchanged}Offer 1 is withdrawn.\n\n")
    ann.add("look\nme\n")
    expect catch_up(ann) == unchanged
  })
}

test "a flood doesn't keep a guest who has quit in the village" with scenarios {
  with_server(() => {
    ann = go_ashore_unread("ann", 1)
    go_ashore("bob", 2)
    ann.add("offer bob crown\n")
    _ = flood_from("bob", 2000)
    ann.add("quit\n")
    expect receive("bob") == "ann has gone.\n\n"
    expect send("bob", "accept 1") == "You have no such offer.\n\n"
    expect catch_up(ann).ends_with("{missed}Goodbye.\n\n") and ann.next() is none
  })
}

test "a flood doesn't keep a guest who has closed her socket in the village" with scenarios {
  with_server(() => {
    ann = go_ashore_unread("ann", 1)
    go_ashore("bob", 2)
    ann.add("offer bob crown\n")
    _ = flood_from("bob", 2000)
    Net.close(ann)
    expect receive("bob") == "ann has gone.\n\n"
    expect send("bob", "accept 1") == "You have no such offer.\n\n"
  })
}

test "a flood doesn't hold back a voice's decline" with scenarios {
  with_server(() => {
    ann = go_ashore_unread("ann", 1)
    for index, name in ["bob", "cat"] { go_ashore(name, index + 2) }
    _ = send("cat", "chorus oolo ann left, bob crown, cat tail")
    ann.add("accept 1\n")
    _ = flood_from("bob", 2000)
    _ = receive("cat")
    ann.add("decline 1\nme\n")
    for name in ["bob", "cat"] { expect receive(name) == "ann declines offer 1.\n\n" }
    expect send("bob", "accept 1") == "You have no such offer.\n\n"
    expect catch_up(ann).contains("left: sail-fin")
  })
}

type LineCount = Int where 1 <= it <= 100
type Kilobytes = Int where 1 <= it <= 200

// What happens on a guest's connection: another floods her, she sends lines, or she reads some.
type Traffic = flood | lines(LineCount) | reading(Kilobytes)

// The ways in which a guest can end her own visit.
type Parting = quit | hang_up | long_line

test "only 64 KB of her own unread answers hold a guest up, and all of them reach her in order" (
  traffic: [Traffic; 8],
  parting: Parting,
) with scenarios {
  set_time_limit(120s)
  with_server(() => {
    ann = go_ashore_unread("ann", 1)
    join("mossy", "bob")
    var seen = List<u8>(), heard = "", sent = 0
    for step in traffic {
      match step {
        :flood => heard.add(flood_from("bob", 400))

        // If she's being held up, the network has no room for more.
        :lines(count) => if heard.count("<ann>") == sent {
          ann.add(List.filled_by(count, at => "chat {numbered(sent + at)}\n").join(""))
          sent += count
        }
        :reading(size) => {
          goal = seen.size + size * 1024
          while seen.size < goal
            and tasks.limit_waits(1s, () => Net.read(ann, edit seen, goal - seen.size)) is :ok(_) {}
        }
      }

      heard.add(receive("bob"))
      unread = heard.count("<ann>") - messages_from("ann", seen.utf8_lossy()).size
      expect heard.count("<ann>") == sent or unread * 512 >= 65_536
    }

    match parting {
      :quit => ann.add("quit\n")
      :hang_up => Net.shutdown(ann)
      :long_line => ann.add("x".repeat(600))
    }

    unread = sent - messages_from("ann", seen.utf8_lossy()).size
    expect receive("bob").ends_with("ann has gone.\n\n") or unread * 512 >= 65_536
    told = seen.utf8_lossy() + catch_up(ann)
    expect messages_from("ann", told) == List.filled_by(sent, at => "<ann> {numbered(at)}")
    expect told.ends_with("Goodbye.\n\n") == (parting is not :hang_up)
  })
}

test "no kind of news holds up a guest's lines" with scenarios {
  nuisance = each(Nuisance.all)
  with_server(() => {
    join("mossy", pest)
    ann = go_ashore_unread("ann", 1)
    if nuisance is :swimming { ann.add("home\n") }
    pester(nuisance)
    ann.add("chat no\n")
    expect receive(pest) == "<ann> no\n\n"
    expect catch_up(ann).ends_with("{missed}<ann> no\n\n")
  })
}

test "a guest who sends without reading is held up, and is answered in full later" with scenarios {
  with_server(() => {
    ann = go_ashore_unread("ann", 1)
    join("mossy", "bob")
    ann.add("{"rules\n".repeat(500)}chat done\n")
    expect receive("bob") == ""
    told = catch_up(ann)
    expect told.count("HOW TO PLAY") == 500 and told.ends_with("<ann> done\n\n")
    expect receive("bob") == "<ann> done\n\n"
  })
}

test "a guest who has quit gets her last answers, and none of the next of her name" with scenarios {
  with_server(() => {
    ann = go_ashore_unread("ann", 1)
    join("mossy", "bob")
    _ = flood_from("bob", 2000)
    ann.add("chat bye\nquit\nchat again\n")
    expect receive("bob") == "<ann> bye\n\nann has gone.\n\n"

    go_ashore("ann", 1)
    _ = send("bob", "chat hello")
    expect catch_up(ann).ends_with("{missed}<ann> bye\n\nGoodbye.\n\n")
    expect send("ann", "chat hi") == "<bob> hello\n\n<ann> hi\n\n"
  })
}

test "an hour of not reading ends a connection, even one that goes on sending" with scenarios {
  with_server(() => {
    ann = go_ashore_unread("ann", 1)
    join("mossy", "bob")
    _ = flood_from("bob", 2000)
    for _ in 0..2 {
      wait(29m, jumps: 5)
      ann.add("chat still here\n")
      expect send("bob", "chat me too") == "<ann> still here\n\n<bob> me too\n\n"
    }

    wait(3m)
    expect receive("bob") == "ann has gone.\n\n"
  })
}

test "a player who hasn't joined may stop reading for a minute, and no longer" with scenarios {
  with_server(() => {
    (early, late) = (net.connect("127.0.0.1", 8090), net.connect("127.0.0.1", 8090))
    lines = "{"rules\n".repeat(500)}quit\n"
    early.add(lines)
    late.add(lines)

    wait(50s)
    expect catch_up(early) == "{help.welcome}\n\n{"{help.rules()}\n\n".repeat(500)}Goodbye.\n\n"
    wait(19s)  // Catching up took a second.
    expect not catch_up(late).contains("Goodbye.")
    var rest = List<u8>()
    expect tasks.limit_waits(1s, () => Net.read(late, edit rest, 1)) is :malformed  // It was reset.
  })
}
