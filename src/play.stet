// Carries out a guest's command in a village, and decides who is told what.
import ./chores { Board }
import ./command { Command }
import ./names { Name }
import ./narration { Account, unseen }
import ./offers { NewOffer, Offer }
import ./refusal { Refusal }
import ./tide { high_water }
import ./views
import ./village { Village }

pub data Message { to: Name, text: Text }

pub fn arrive(edit village: Village, name: Name) -> List<Message> {
  village.arrive(name)
  announce(
    village,
    name,
    "Your boat drops anchor off {village.name}.\n{views.beach(village)}",
    "{name} climbs into the boat.",
  )
}

pub fn depart(edit village: Village, name: Name) -> List<Message> {
  village.depart(name)
  tell_everyone(village, "{name} has gone.")
}

pub fn run(edit village: Village, name: Name, command: Command) -> List<Message> {
  water = village.water
  var messages = carry_out(edit village, name, command)
  if village.water != water {
    for edit message in messages { message.text.add(tide_warning(village, message.to)) }
  }

  if village.turn_tide_if_due() is some(report) {
    messages.append(tell_everyone(village, views.reckoning(report)))
    messages.append(tell_everyone(village, views.beach(village)))
  }

  messages
}

fn tide_warning(village: Village, name: Name) -> Text {
  is_late = 0 < high_water - village.water <= 3
  is_at_risk = is_late and village.worn_by(name) is not none and not village.can(name, :swim)
  "\n{views.gauge(village)}{if is_at_risk { ". FIND TWO FINS!" } else { "" }}"
}

fn carry_out(edit village: Village, name: Name, command: Command) -> List<Message> {
  match command {
    :chat(text) => tell_everyone(village, "<{name}> {text}")
    :wear(number) => {
      before = copy village.board
      village.wear(name, number)
      announce(
        village,
        name,
        "You pull on body {number} and walk up to the village.\n{views.portrait(village.body(name))}",
        "{name} walks up to the village in body {number}.",
      ) + great_chore_news(village, before)
    }
    :me => {
      number = village.worn_by(name) else fail Refusal.no_body
      pearls = views.pearls(village.pearls(number))
      tell(name, "{views.portrait(village.body(name))}\nYou carry {pearls}.")
    }
    :chores => tell(name, views.chore_list(village.board))
    :look => {
      if village.worn_by(name) is none { return tell(name, views.beach(village)) }
      village.check_can(name, :see)
      tell(name, views.square(village))
    }
    :move(from, to) => {
      village.rearrange(name, from, to)
      tell(name, views.portrait(village.body(name)))
    }
    :ask(listener, sockets) => {
      before = village.body(name)
      talk = village.ask(name, listener, sockets)
      exchange_news(village, narration.of_request(village, name, before, talk))
    }
    :offer(to, sockets) => {
      new = village.offer(name, to, sockets)
      proposal_news(village, new)
    }
    :chorus(listener, parts) => {
      new = village.propose(name, listener, parts)
      proposal_news(village, new)
    }
    :accept(number) => match village.accept(name, number) {
      :traded(from, trade) => exchange_news(village, narration.of_trade(village, from, trade))
      :pending(offer) =>
        tell_parties(offer, "{name} accepts offer {number}. {views.awaited(offer)}")
      :spoken(chorus, talk) => exchange_news(village, narration.of_chorus(village, chorus, talk))
    }
    :decline(number) => {
      declined = village.decline(name, number)
      if declined.from == name { return withdrawal_news(declined) }
      tell_parties(declined, "{name} declines offer {declined.number}.")
    }
    :withdraw => withdrawal_news(village.withdraw(name))
    :renew => {
      renewed = village.renew(name)
      terms_news(renewed, party => views.renewal(village, renewed, party))
    }
    :offers => tell(name, views.offer_list(village, name))
    :watch => {
      (speaker, talk) = village.watch(name)
      exchange_news(village, narration.of_gossip(speaker, talk))
    }
    :home => {
      pearls = views.pearls(village.swim_home(name))
      announce(village, name, "You swim home with {pearls}.", "{name} swims home with {pearls}.")
    }
    :notes => tell(name, views.notebook(village.notes(name)))
  }
}

// `before` is the board as it was until a guest took a body.
fn great_chore_news(village: Village, before: Board) -> List<Message> {
  board = village.board
  if not board.has_great_chores() or board.voices == before.voices { return [] }
  if before.has_great_chores() {
    return tell_everyone(village, "Each great chore now takes {board.voices} voices.")
  }

  posted = views.great_chores(board.chores.size - before.chores.size)
  tell_everyone(village, "The village posts {posted}, for {board.voices} voices. Try: chores")
}

// Whether each guest is sent one of these messages, and nobody else is.
spec fn reaches_everyone(village: Village, messages: [Message]) -> Bool {
  messages.size == village.guests.size
    and every i in 0..messages.size { messages[i].to == village.guests[i].name }
}

fn exchange_news(village: Village, account: Account) -> List<Message> {
  claim reaches_everyone(village, result)

  // **It takes a stalk to see an exchange between others.** The gong is for everyone.
  claim every message in result {
    (any party in account.parties { party.name == message.to })
      or village.can(message.to, :see)
      or message.text == "{unseen}{account.gong}"
  }

  village.guests.map(guest => {
    text: Str = if account.parties.first_where(party => party.name == guest.name) is some(party) {
      party.text
    } else if village.can(guest.name, :see) {
      account.seen
    } else {
      unseen
    }

    Message { to: guest.name, text: "{text}{account.gong}" }
  })
}

// The parties to an offer that's replaced hear of that first.
fn proposal_news(village: Village, new: NewOffer) -> List<Message> {
  terms = terms_news(new.made, party => views.proposal(village, new.made, party))
  if new.replaced is some(replaced) { withdrawal_news(replaced) + terms } else { terms }
}

// Shows each party the offer from their own side, and asks those who have yet to accept.
fn terms_news(offer: Offer, shown_to: fn(Name) -> Text) -> List<Message> {
  awaited = offer.awaited()
  offer.parties().map(party => {
    var text = shown_to(party)
    if awaited.has(party) { text.add("\nTo agree: accept {offer.number}") }
    Message { to: party, text }
  })
}

fn withdrawal_news(withdrawn: Offer) -> List<Message> {
  tell_parties(withdrawn, "Offer {withdrawn.number} is withdrawn.")
}

fn tell(name: Name, text: Str) -> List<Message> { [Message { to: name, text }] }

fn tell_everyone(village: Village, text: Str) -> List<Message> {
  village.guests.map(guest => Message { to: guest.name, text })
}

fn tell_parties(offer: Offer, text: Str) -> List<Message> {
  offer.parties().map(name => Message { to: name, text })
}

// Tells one guest `own`, and the rest `others`.
fn announce(village: Village, name: Name, own: Str, others: Str) -> List<Message> {
  village.guests.map(guest => Message {
    to: guest.name,
    text: if guest.name == name { own } else { others },
  })
}
