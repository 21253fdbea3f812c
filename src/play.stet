// Carries out a guest's command in a village, and decides who is told what.
import ./chores { Board, Chore }
import ./command { Command }
import ./english
import ./limbs { Body, Socket }
import ./names { Name }
import ./offers { Chorus, NewOffer, Offer, Trade }
import ./refusal { Refusal }
import ./tide { high_water }
import ./views
import ./village { Conversation, Village }

const unseen = "You hear limbs pop out of their sockets, but can't see whose."

pub data Message { to: Name, text: Text }

pub fn arrive(edit village: Village, name: Name) -> List<Message> {
  village.arrive(name)
  announce(
    village,
    name,
    "Your boat drops anchor off {village.name}.\n{views.beach(village)}",
    "{name} climbs into the boat.",
  )
}

pub fn depart(edit village: Village, name: Name) -> List<Message> {
  village.depart(name)
  tell_everyone(village, "{name} has gone.")
}

pub fn run(edit village: Village, name: Name, command: Command) -> List<Message> {
  water = village.water
  var messages = carry_out(edit village, name, command)
  if village.water != water {
    for edit message in messages { message.text.add(tide_warning(village, message.to)) }
  }

  if village.turn_tide_if_due() is some(report) {
    messages.append(tell_everyone(village, views.reckoning(report)))
    messages.append(tell_everyone(village, views.beach(village)))
  }

  messages
}

fn tide_warning(village: Village, name: Name) -> Text {
  is_late = 0 < high_water - village.water <= 3
  is_at_risk = is_late and village.worn_by(name) is not none and not village.can(name, :swim)
  "\n{views.gauge(village)}{if is_at_risk { ". FIND TWO FINS!" } else { "" }}"
}

fn carry_out(edit village: Village, name: Name, command: Command) -> List<Message> {
  match command {
    :chat(text) => tell_everyone(village, "<{name}> {text}")
    :wear(number) => {
      before = copy village.board
      village.wear(name, number)
      announce(
        village,
        name,
        "You pull on body {number} and walk up to the village.\n{views.portrait(village.body(name))}",
        "{name} walks up to the village in body {number}.",
      ) + great_chore_news(village, before)
    }
    :me => {
      number = village.worn_by(name) else fail Refusal.no_body
      pearls = views.pearls(village.pearls(number))
      reply(name, "{views.portrait(village.body(name))}\nYou carry {pearls}.")
    }
    :chores => reply(name, views.chore_list(village.board))
    :look => {
      if village.worn_by(name) is none { return reply(name, views.beach(village)) }
      village.check_can(name, :see)
      reply(name, views.square(village))
    }
    :move(from, to) => {
      village.rearrange(name, from, to)
      reply(name, views.portrait(village.body(name)))
    }
    :ask(listener, sockets) => {
      before = village.body(name)
      talk = village.ask(name, listener, sockets)
      request_news(village, name, before, talk)
    }
    :offer(to, sockets) => {
      new = village.offer(name, to, sockets)
      proposal_news(village, new)
    }
    :chorus(listener, parts) => {
      new = village.propose(name, listener, parts)
      proposal_news(village, new)
    }
    :accept(number) => match village.accept(name, number) {
      :traded(from, trade) => trade_news(village, from, trade)
      :pending(offer) =>
        tell_parties(offer, "{name} accepts offer {number}. {views.awaited(offer)}")
      :spoken(chorus, talk) => chorus_news(village, chorus, talk)
    }
    :decline(number) => {
      declined = village.decline(name, number)
      if declined.from == name { return withdrawal_news(declined) }
      tell_parties(declined, "{name} declines offer {declined.number}.")
    }
    :withdraw => withdrawal_news(village.withdraw(name))
    :renew => {
      renewed = village.renew(name)
      terms_news(renewed, party => views.renewal(village, renewed, party))
    }
    :offers => reply(name, views.offer_list(village, name))
    :watch => {
      (speaker, talk) = village.watch(name)
      gossip_news(village, speaker.name, talk)
    }
    :home => {
      pearls = views.pearls(village.swim_home(name))
      announce(village, name, "You swim home with {pearls}.", "{name} swims home with {pearls}.")
    }
    :notes => reply(name, views.notebook(village.notes(name)))
  }
}

// `before` is the board as it was until a guest took a body.
fn great_chore_news(village: Village, before: Board) -> List<Message> {
  board = village.board
  if not board.has_great_chores() or board.voices == before.voices { return [] }
  if before.has_great_chores() {
    return tell_everyone(village, "Each great chore now takes {board.voices} voices.")
  }

  posted = views.great_chores(board.chores.size - before.chores.size)
  tell_everyone(village, "The village posts {posted}, for {board.voices} voices. Try: chores")
}

// Whether each guest is sent one of these messages, and nobody else is.
spec fn reaches_everyone(village: Village, messages: [Message]) -> Bool {
  messages.size == village.guests.size
    and every i in 0..messages.size { messages[i].to == village.guests[i].name }
}

fn gossip_news(village: Village, speaker: Str, talk: Conversation) -> List<Message> {
  claim reaches_everyone(village, result)

  // **It takes a stalk to see the locals talk.**
  claim every message in result { village.can(message.to, :see) or message.text == unseen }

  village.guests.map(guest => Message {
    to: guest.name,
    text: witnessed(village, guest.name, speaker, talk),
  })
}

// `before` is the body that the speaker had.
fn request_news(village: Village, name: Name, before: Body, talk: Conversation) -> List<Message> {
  claim if succeeds { reaches_everyone(village, result) }

  // **It takes a stalk to see another guest's request.** The gong is for everyone.
  claim if succeeds {
    every message in result {
      message.to == name
        or village.can(message.to, :see)
        or message.text == "{unseen}{gong_for(village, name, talk)}"
    }
  }

  felt = views.handover("You speak to {talk.listener.name}", talk.given, talk.returned)
  own = "{felt}\n{aftermath(village, name, before, talk)}"
  gong = gong_for(village, name, talk)
  village.guests.map(guest => {
    text = if guest.name == name { copy own } else { witnessed(village, guest.name, name, talk) }
    Message { to: guest.name, text: "{text}{gong}" }
  })
}

// What a speaker sees the local do, and what has become of the body that they had `before`.
fn aftermath(village: Village, name: Name, before: Body, talk: Conversation) -> Text {
  seen = if village.can(name, :see) {
    "{views.reaction(talk)}{shortfall(village.board, talk)}"
  } else {
    "You can't see what {talk.listener.name} makes of it."
  }

  "{seen}{views.consequences(before, village.body(name))}"
}

// Only a great chore can still be wanted after a local has obeyed it.
fn shortfall(board: Board, talk: Conversation) -> Text {
  if talk.response is not :obeys or not board.wants(talk.meaning) { return "" }
  "\nNobody is paid: that great chore takes {board.voices} voices."
}

fn chorus_news(village: Village, chorus: Chorus, talk: Conversation) -> List<Message> {
  claim if succeeds { reaches_everyone(village, result) }

  // **It takes a stalk to see other guests' chorus.** The gong is for everyone.
  claim if succeeds {
    every message in result {
      chorus.has(message.to)
        or village.can(message.to, :see)
        or message.text == "{unseen}{gong_for_chorus(village, chorus, talk)}"
    }
  }

  gong = gong_for_chorus(village, chorus, talk)
  village.guests.map(guest => Message {
    to: guest.name,
    text: "{chorus_account(village, guest.name, chorus, talk)}{gong}",
  })
}

// A voice who can't see knows from the terms who gave what, but feels only their own new limbs.
fn chorus_account(village: Village, name: Name, chorus: Chorus, talk: Conversation) -> Text {
  can_see = village.can(name, :see)
  if not can_see and not chorus.has(name) { return unseen }
  returned = if can_see {
    "returned  {views.listing(talk.returned)}"
  } else {
    "you got  {views.listing(chorus.returned_to(name))}"
  }

  ending = match chorus.voice(name) {
    some(voice) => aftermath(village, name, voice.body, talk)
    none => views.reaction(talk)
  }

  heading = "{english.series(chorus.names())} speak to {talk.listener.name}"
  "{heading}:\n{views.parts(chorus, "gave")}\n  {returned}\n{ending}"
}

// Even those who can't see are told of a chore that's done.
fn gong_for(village: Village, name: Name, talk: Conversation) -> Text {
  claim if talk.chore is none { result.is_empty() }

  chore = talk.chore else return ""
  sound_gong(village, chore, "{name} earns {views.pearls(chore.pearls())}")
}

fn gong_for_chorus(village: Village, chorus: Chorus, talk: Conversation) -> Text {
  claim if talk.chore is none { result.is_empty() }

  chore = talk.chore else return ""
  shares = chorus.names()
    .map(name => "{name} earns {views.pearls(chore.share(chorus.sockets(name).size))}")
  sound_gong(village, chore, english.series(shares))
}

fn sound_gong(village: Village, chore: Chore, earnings: Str) -> Text {
  ending = if village.board.unpaid() == 0 { "\nThat was the last chore!" } else { "" }
  "\nGONG! {earnings} for: {english.translation(chore.request)}.{ending}"
}

// What a bystander gets from a conversation.
fn witnessed(village: Village, witness: Name, speaker: Str, talk: Conversation) -> Text {
  if not village.can(witness, :see) { return unseen }
  seen = views.handover("{speaker} speaks to {talk.listener.name}", talk.given, talk.returned)
  "{seen}\n{views.reaction(talk)}"
}

// The parties to an offer that's replaced hear of that first.
fn proposal_news(village: Village, new: NewOffer) -> List<Message> {
  terms = terms_news(new.made, party => views.proposal(village, new.made, party))
  if new.replaced is some(replaced) { withdrawal_news(replaced) + terms } else { terms }
}

// Shows each party the offer from their own side, and asks those who have yet to accept.
fn terms_news(offer: Offer, shown_to: fn(Name) -> Text) -> List<Message> {
  awaited = offer.awaited()
  offer.parties().map(party => {
    var text = shown_to(party)
    if awaited.has(party) { text.add("\nTo agree: accept {offer.number}") }
    Message { to: party, text }
  })
}

fn withdrawal_news(withdrawn: Offer) -> List<Message> {
  tell_parties(withdrawn, "Offer {withdrawn.number} is withdrawn.")
}

fn trade_news(village: Village, from: Name, deal: Trade) -> List<Message> {
  claim if succeeds { reaches_everyone(village, result) }

  // **It takes a stalk to see two other guests trade.**
  claim if succeeds {
    every message in result {
      message.to == from
        or message.to == deal.to
        or village.can(message.to, :see)
        or message.text == unseen
    }
  }

  (given, returned) = (deal.from_body.bundle(deal.sockets), deal.to_body.bundle(deal.sockets))
  seen = views.handover("{from} speaks to {deal.to}", given, returned)
  village.guests.map(guest => {
    text = if guest.name == from {
      "{seen}{views.consequences(deal.from_body, village.body(from))}"
    } else if guest.name == deal.to {
      "{seen}{views.consequences(deal.to_body, village.body(deal.to))}"
    } else if village.can(guest.name, :see) {
      copy seen
    } else {
      Text(unseen)
    }

    Message { to: guest.name, text }
  })
}

fn reply(name: Name, text: Str) -> List<Message> { [Message { to: name, text }] }

fn tell_everyone(village: Village, text: Str) -> List<Message> {
  village.guests.map(guest => Message { to: guest.name, text })
}

fn tell_parties(offer: Offer, text: Str) -> List<Message> {
  offer.parties().map(name => Message { to: name, text })
}

// Tells one guest `own`, and the rest `others`.
fn announce(village: Village, name: Name, own: Str, others: Str) -> List<Message> {
  village.guests.map(guest => Message {
    to: guest.name,
    text: if guest.name == name { own } else { others },
  })
}
