// Puts an exchange into words, once it has taken place. src/play.stet decides who is told which.
import ./chores { Board }
import ./crowd { Local }
import ./english
import ./limbs { Ability, Body, Bundle }
import ./names { Name }
import ./offers { Chorus, Trade }
import ./views { listing }
import ./village { Conversation, Village }

pub const unseen = "You hear limbs pop out of their sockets, but can't see whose."

pub data Account {
  parties: List<Party>,  // the guests who took part
  seen: Text,            // what a bystander with a stalk sees
  gong: Text = "",       // what everyone hears afterward
}

// A guest who took part in an exchange, and what they felt and saw of it.
pub data Party { name: Name, text: Text }

pub fn of_gossip(speaker: Local, talk: Conversation) -> Account {
  claim result.parties.is_empty() and result.gong.is_empty()

  swap = handover(talk.given, talk.returned)
  seen = "{speaker.name} speaks to {talk.listener.name}:\n{swap}\n{reaction(talk)}"
  Account { parties: [], seen }
}

// `before` is the body that the speaker had.
pub fn of_request(village: Village, name: Name, before: Body, talk: Conversation) -> Account {
  claim if succeeds {
    every party in result.parties { party.name == name }
  }

  claim if succeeds and talk.chore is none { result.gong.is_empty() }

  (swap, response) = (handover(talk.given, talk.returned), reaction(talk))
  ending = aftermath(village, name, before, talk, response)
  Account {
    parties: [Party { name, text: "You speak to {talk.listener.name}:\n{swap}\n{ending}" }],
    seen: "{name} speaks to {talk.listener.name}:\n{swap}\n{response}",
    gong: gong(village.board, talk, [name], _ => talk.meaning.size()),
  }
}

pub fn of_chorus(village: Village, chorus: Chorus, talk: Conversation) -> Account {
  claim if succeeds {
    every party in result.parties { chorus.has(party.name) }
  }

  claim if succeeds and talk.chore is none { result.gong.is_empty() }

  names = chorus.names()
  gifts = "{english.series(names)} speak to {talk.listener.name}:\n{views.parts(chorus, "gave")}"
  (returned, response) = ("returned  {listing(talk.returned)}", reaction(talk))
  parties = chorus.voices().map(voice => {
    // One who can't see knows from the terms who gave what, but feels only their own new limbs.
    got = if village.can(voice.name, :see) {
      copy returned
    } else {
      "you got  {listing(chorus.returned_to(voice.name))}"
    }

    ending = aftermath(village, voice.name, voice.body, talk, response)
    Party { name: voice.name, text: "{gifts}\n  {got}\n{ending}" }
  })

  Account {
    parties,
    seen: "{gifts}\n  {returned}\n{response}",
    gong: gong(village.board, talk, names, name => chorus.sockets(name).size),
  }
}

pub fn of_trade(village: Village, from: Name, trade: Trade) -> Account {
  claim if succeeds {
    result.gong.is_empty()
      and every party in result.parties { party.name == from or party.name == trade.to }
  }

  swap = handover(trade.from_body.bundle(trade.sockets), trade.to_body.bundle(trade.sockets))
  seen = "{from} speaks to {trade.to}:\n{swap}"
  parties: List<Party> = [
    Party { name: from, text: "{seen}{consequences(trade.from_body, village.body(from))}" },
    Party { name: trade.to, text: "{seen}{consequences(trade.to_body, village.body(trade.to))}" },
  ]
  Account { parties, seen }
}

fn handover(given: Bundle, returned: Bundle) -> Text {
  "  given     {listing(given)}\n  returned  {listing(returned)}"
}

// Locals never translate. All that can be seen of a meaning is what they do about it.
fn reaction(talk: Conversation) -> Text {
  local = talk.listener.name
  request = english.translation(talk.meaning)
  gloss = "  ({english.gloss(talk.meaning)})"
  match talk.response {
    :small_talk => "{local} wobbles politely. That was only small talk."
    :obeys => "{local} hurries off to {request}.\n{gloss}"
    :unable(ability) => {
      "{local} tries to {request},\n{gloss}\nbut can't {ability.name}: that takes {ability.limbs}."
    }
  }
}

// What a speaker sees of the local's `response`, and what has become of their body since `before`.
fn aftermath(
  village: Village,
  name: Name,
  before: Body,
  talk: Conversation,
  response: Str,
) -> Text {
  seen = if village.can(name, :see) {
    "{response}{shortfall(village.board, talk)}"
  } else {
    "You can't see what {talk.listener.name} makes of it."
  }

  "{seen}{consequences(before, village.body(name))}"
}

// Only a great chore can still be wanted after a local has obeyed it.
fn shortfall(board: Board, talk: Conversation) -> Text {
  if talk.response is not :obeys or not board.wants(talk.meaning) { return "" }
  "\nNobody is paid: that great chore takes {board.voices} voices."
}

// Says what a change of limbs has done to a guest, as sentences that each begin a new line.
fn consequences(before: Body, after: Body) -> Text {
  var text = ""
  for ability in Ability.all {
    if before.can(ability) and not after.can(ability) {
      text.add("\nYou can no longer {ability.name}: that takes {ability.limbs}.")
    } else if after.can(ability) and not before.can(ability) {
      text.add("\nYou can {ability.name} now.")
    }
  }

  text
}

// Announces the chore that a conversation got done, if any, and each speaker's share.
fn gong(board: Board, talk: Conversation, speakers: [Name], words_of: fn(Name) -> Int) -> Text {
  claim if talk.chore is none { result.is_empty() }

  chore = talk.chore else return ""
  shares = speakers.map(name => "{name} earns {views.pearls(chore.share(words_of(name)))}")
  ending = if board.unpaid() == 0 { "\nThat was the last chore!" } else { "" }
  "\nGONG! {english.series(shares)} for: {english.translation(chore.request)}.{ending}"
}
