// Reads what a player has typed.
import ./crowd { BodyNumber, Local }
import ./limbs { Socket }
import ./names { Name }
import ./offers { Parts }
import ./refusal { Refusal }

pub type Line = blank | rules | help | quit | join(village: Name, name: Name) | play(Command)

// What a guest can do in a village.
pub type Command =
  | chat(Text)
  | wear(BodyNumber)
  | me
  | look
  | move(Socket, Socket)
  | ask(Local, List<Socket>)
  | offer(Name, List<Socket>)
  | chorus(Local, Parts)
  | accept(Int)
  | decline(Int)
  | withdraw
  | renew
  | offers
  | watch
  | notes
  | chores
  | home

pub table Verb | form: Str                | purpose: Str {
  join         | "join VILLAGE NAME"      | "sail to a village; friends who name the same one meet"
  wear         | "wear NUMBER"            | "take one of the bodies on the beach"
  chores       | "chores"                 | "list what the village wants done, great chores included"
  me           | "me"                     | "feel your own limbs"
  look         | "look"                   | "see everyone's limbs (takes a stalk), or the free bodies"
  move         | "move SOCKET SOCKET"     | "swap two of your own limbs (takes a claw)"
  watch        | "watch"                  | "wait for two locals to talk (takes a stalk)"
  ask          | "ask LOCAL SOCKET..."    | "speak to a local, by swapping the limbs in those sockets"
  offer        | "offer NAME SOCKET..."   | "propose the same to another visitor"
  chorus       | "chorus LOCAL PART, ..." | "propose speaking together, each PART a NAME and SOCKETs"
  accept       | "accept NUMBER"          | "agree to an offer or a chorus"
  decline      | "decline NUMBER"         | "turn one down, even if you've accepted it"
  withdraw     | "withdraw"               | "take your offer back"
  renew        | "renew"                  | "update your offer to the limbs as they are now"
  offers       | "offers"                 | "list your open offers, and who has yet to accept"
  notes        | "notes"                  | "list the requests you've seen, and what they meant"
  home         | "home"                   | "swim back to the boat with your pearls (takes two fins)"
  chat         | "chat TEXT"              | "talk to the other visitors, in your own language"
  rules        | "rules"                  | "explain the game"
  help         | "help"                   | "show this list"
  quit         | "quit"                   | "disconnect"
}

// In full, this is too wide for the table above.
const chorus_form = "chorus LOCAL NAME SOCKET..., NAME SOCKET..."

pub fn parse(line: [u8]) -> Line fails Refusal {
  text = (line.utf8() else fail Refusal.unprintable).replace("\t", " ")

  // With a control character, such as CR, one player's chat could pass for the game's own words.
  if text.chars.any(char => char.is_unsafe_to_print()) { fail Refusal.unprintable }

  (first, after) = text.trim().cut(' ')
  if first.is_empty() { return :blank }
  verb = Verb.from_name(first.lower_ascii()) else fail Refusal.not_a_command
  rest = (after else "").trim()
  lower = rest.lower_ascii()
  words = lower.words().list()
  match (verb, words) {
    (:rules, _) => :rules
    (:help, _) => :help
    (:quit, []) => :quit
    (:join, [village, name]) => :join(parse_name(village), parse_name(name))
    (:chat, [_, ..]) => :play(:chat(rest))
    (:wear, [number]) => {
      :play(:wear(parse_body_number(number) else fail Refusal.usage(verb.form)))
    }
    (:me, []) => :play(:me)
    (:look, []) => :play(:look)
    (:move, [from, to]) => {
      sockets = parse_sockets([from, to])
      :play(:move(sockets[0], sockets[1]))
    }
    (:ask, [local, _, ..]) => {
      listener = Local.from_name(local) else fail Refusal.no_such_local
      :play(:ask(listener, parse_sockets(words[1..])))
    }
    (:chores, []) => :play(:chores)
    (:offer, [name, _, ..]) => :play(:offer(parse_name(name), parse_sockets(words[1..])))
    (:chorus, [local, _, ..]) => {
      listener = Local.from_name(local) else fail Refusal.no_such_local
      :play(:chorus(listener, parse_parts(lower[local.size..])))
    }
    (:chorus, _) => fail Refusal.usage(chorus_form)
    (:accept, [number]) => :play(:accept(number.to_int() else fail Refusal.usage(verb.form)))
    (:decline, [number]) => :play(:decline(number.to_int() else fail Refusal.usage(verb.form)))
    (:withdraw, []) => :play(:withdraw)
    (:renew, []) => :play(:renew)
    (:offers, []) => :play(:offers)
    (:watch, []) => :play(:watch)
    (:home, []) => :play(:home)
    (:notes, []) => :play(:notes)
    else => fail Refusal.usage(verb.form)
  }
}

fn parse_name(word: Str) -> Name { Name.of(word) else fail Refusal.bad_name }

fn parse_body_number(word: Str) -> BodyNumber? { BodyNumber.of(try word.parse_digits(10)) }

fn parse_sockets(words: [Str]) -> List<Socket> {
  var sockets = List<Socket>()
  for word in words {
    socket = Socket.from_name(word) else fail Refusal.bad_socket
    if sockets.has(socket) { fail Refusal.repeated_socket }
    sockets.push(socket)
  }

  sockets
}

// Reads "ann back, bob left crown".
fn parse_parts(text: Str) -> Parts {
  var parts = Parts { givers: [none, none, none, none, none, none] }
  for part in text.split(',') {
    words = part.words().list()
    name = parse_name(words.first() else fail Refusal.usage(chorus_form))
    if parts.givers.has(name) { fail Refusal.repeated_voice }
    if words.size == 1 { fail Refusal.silent_voice(name) }
    for socket in parse_sockets(words[1..]) {
      if parts.giver(socket) is not none { fail Refusal.repeated_socket }
      parts.givers[Int(socket)] = name
    }
  }

  parts
}
