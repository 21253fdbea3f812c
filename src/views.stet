// Describes what a guest can see of a village.
import unicode
import ./chores { Board }
import ./crowd { BodyNumber, Local }
import ./english
import ./limbs { Ability, Body, Bundle, Socket }
import ./names { Name }
import ./offers { Chorus, Offer }
import ./tide { Fate, Report, high_water }
import ./village { Note, Village }

// A drawing of a body, and what it can do.
pub fn portrait(body: Body) -> Text {
  [crown, left, right, chest, back, tail] =
    Socket.all.map(s => "{s.name}: {body.at(s).title}") else panic("a body has six sockets")
  face = if body.can(:peer) { "o o" } else if body.can(:see) { "o -" } else { "- -" }
  margin = " ".repeat(20)
  [
    "{margin}{crown}",
    "{margin}  .-+-.",
    "{left.pad_start(19)} -( {face} )- {right}",
    "{chest.pad_start(19)} -(     )- {back}",
    "{margin}  '-+-'",
    "{margin}{tail}",
    "You can {abilities(body).join(", ")}.",
  ].join("\n")
}

fn abilities(body: Body) -> List<Str> {
  Ability.all.filter(ability => body.can(ability)).map(ability => ability.name)
}

// The bodies that a guest in the boat could take.
pub fn beach(village: Village) -> Text {
  var rows = List<List<Text>>()
  var remarks = ""
  for number in 1..=6 {
    place = village.place(number)
    if place is :beach | :abandoned { rows.push(visitor_row(village, number)) }
    if place is :abandoned {
      remarks.add("\nBody {number} was left in the village, with {pearls(village.pearls(number))}.")
    }
  }

  if rows.is_empty() { return "No body is free just now.\n{gauge(village)}" }
  "These bodies are free. Choose one with: wear NUMBER\n{grid(rows)}{remarks}\n{gauge(village)}"
}

// Everyone who is in the village square.
pub fn square(village: Village) -> Text {
  var rows = Local.all.map(local => row(local.name, village.crowd.body(:local(local))))
  for number in 1..=6 {
    if village.place(number) is :worn(_) { rows.push(visitor_row(village, number)) }
  }

  "{grid(rows)}\n{gauge(village)}"
}

fn visitor_row(village: Village, number: BodyNumber) -> List<Text> {
  label = if village.place(number) is :worn(name) { "*{name}" } else { "{number}" }
  row(label, village.crowd.body(:visitor(number)))
}

fn row(label: Str, body: Body) -> List<Text> {
  var cells: List<Text> = [label]
  for kind in body.limbs { cells.push(kind.title) }
  cells
}

fn grid(rows: [List<Text>]) -> Text {
  var heading: List<Text> = [""]
  for socket in Socket.all { heading.push(socket.name.upper_ascii()) }

  var lines: List<List<Text>> = [heading]
  lines.extend(rows)
  unicode.format_table(lines, []).trim_end()
}

// As in "crown sail-fin, tail eye-stalk". The order is that of the sockets, so it gives no role
// away.
pub fn listing(bundle: Bundle) -> Text {
  var text = ""
  for socket in Socket.all {
    kind = bundle.at(socket) else continue
    text.add("{if text.is_empty() { "" } else { ", " }}{socket.name} {kind.title}")
  }

  text
}

// The parties feel each other's limbs, so only a local's take a stalk.
fn terms(village: Village, offer: Offer, viewer: Name) -> Text {
  match offer.terms {
    :trade(trade) => {
      (given, returned) =
        (trade.from_body.bundle(trade.sockets), trade.to_body.bundle(trade.sockets))
      (mine, theirs) = if viewer == offer.from { (given, returned) } else { (returned, given) }
      "  you'd give  {listing(mine)}\n  you'd get   {listing(theirs)}"
    }
    :chorus(chorus) => {
      outlook = if village.can(viewer, :see) {
        prospects(chorus, viewer)
      } else {
        "You can't see what you'd get."
      }

      "{parts(chorus, "would give")}\n{outlook}"
    }
  }
}

// A line for each voice, as in "ann gave  back sail-fin".
pub fn parts(chorus: Chorus, verb: Str) -> Text {
  chorus.voices()
    .map(voice => "  {voice.name} {verb}  {listing(chorus.given_by(voice))}")
    .join("\n")
}

// What a voice would get from a chorus, and would no longer be able to do.
fn prospects(chorus: Chorus, name: Name) -> Text {
  var text = "  you'd get  {listing(chorus.returned_to(name))}"
  for ability in Ability.all {
    if chorus.would_cost(name, ability) {
      text.add("\nYou could no longer {ability.name}: that takes {ability.limbs}.")
    }
  }

  text
}

// An offer that has just been made.
pub fn proposal(village: Village, offer: Offer, viewer: Name) -> Text {
  :trade(trade) = offer.terms else return open_offer(village, offer, viewer)
  shown = terms(village, offer, viewer)
  if viewer == offer.from {
    return "You make offer {offer.number} to {trade.to}:\n{shown}"
  }

  "{offer.from} makes you an offer:\n{shown}"
}

pub fn renewal(village: Village, offer: Offer, viewer: Name) -> Text {
  "{offer.from} renews an offer, under a new number.\n{open_offer(village, offer, viewer)}"
}

fn open_offer(village: Village, offer: Offer, viewer: Name) -> Text {
  heading = match offer.terms {
    :trade(trade) => "Offer {offer.number}, from {offer.from} to {trade.to}"
    :chorus(chorus) =>
      "Offer {offer.number}, from {offer.from}, is a chorus to {chorus.listener.name}"
  }

  "{heading}:\n{terms(village, offer, viewer)}\n{awaited(offer)}"
}

pub fn awaited(offer: Offer) -> Text { "Yet to accept: {offer.awaited().join(", ")}." }

pub fn offer_list(village: Village, viewer: Name) -> Text {
  entries = village.offers_of(viewer).map(offer => open_offer(village, offer, viewer))
  if entries.is_empty() { "You have no open offers." } else { entries.join("\n") }
}

pub fn notebook(notes: [Note]) -> Text {
  if notes.is_empty() { return "You haven't seen anyone make a request yet." }
  notes.map(note => "{listing(note.given)}\n  = {english.gloss(note.meaning)}").join("\n")
}

pub fn chore_list(board: Board) -> Text {
  var lines = List<Text>()
  for chore in board.chores {
    request = english.translation(chore.request)
    if chore.is_done {
      lines.push("[x] {request}")
      continue
    }

    deed = chore.request.requested_deed() else panic("a chore is a request")
    lines.push("[ ] {request}")
    lines.push("      ({english.gloss(chore.request)})")
    size = if chore.is_great() { "a great chore, for {board.voices} voices: " } else { "" }
    lines.push("      {size}{pearls(chore.pearls())}; the helper needs {deed.takes.limbs}")
  }

  lines.join("\n")
}

pub fn pearls(count: Int) -> Text { count.with_noun("pearl", "pearls") }

pub fn great_chores(count: Int) -> Text { count.with_noun("great chore", "great chores") }

pub fn gauge(village: Village) -> Text {
  left = high_water - village.water
  "Tide [{"~".repeat(village.water)}{".".repeat(left)}] {left.with_noun("exchange", "exchanges")} left"
}

pub fn reckoning(report: Report) -> Text {
  var lines: List<Text> = [
    "=== Tide {report.tide} is over ===",
    if report.was_high {
      "The sea pours into the square!"
    } else {
      "Everyone is back in the boat."
    },
  ]
  for fate in report.fates { lines.push("  {fate_line(fate)}") }

  haul = report.haul()
  record = if haul > report.previous_best {
    "That's this village's best yet."
  } else {
    "The best here is {report.previous_best}."
  }

  lines.push("Chores left undone: {report.chores_left}. Pearls brought home: {haul}. {record}")
  if report.is_perfect() {
    lines.push("A PERFECT TIDE! The whole village waves whatever it has left.")
  }

  if report.next_great_chores() is some(count) {
    lines.push("The next tide has {great_chores(count)} for a group.")
  }

  lines.push("The water drops, the bodies wash up on the beach, and new chores are posted.")
  lines.join("\n")
}

fn fate_line(fate: Fate) -> Text {
  carried = pearls(fate.pearls)
  wearer = fate.wearer else return "Body {fate.number} lies empty, and the sea takes {carried}."
  if fate.is_home { return "{wearer} swam home with {carried}." }
  "{wearer} can't swim, is STRANDED, and loses {carried}."
}
