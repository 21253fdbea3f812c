// What each guest should be told, word for word, of what has happened in the model. It shares only
// the English phrases with the code that it checks.
import ../crowd { Local }
import ../english
import ../language { Sentence }
import ../limbs { Kind, Socket }
import ./rules { Event, Model, Part, Proposal, Skill, Speech, Words, limbs_at, skill_for }

// The messages that `guest` should get of what `actor` did. The model is as that left it.
pub fn news(model: Model, actor: Str, event: Event, guest: Str) -> List<Text> {
  match event {
    :plain | :wore(:nothing) => []
    :wore(:great_chores) => {
      posted = model.great_chores.with_noun("great chore", "great chores")
      ["The village posts {posted}, for 2 voices. Try: chores"]
    }
    :wore(:more_voices) => ["Each great chore now takes {model.most_worn} voices."]
    :overheard(speech) | :spoke(speech) => [
      "{of_speech(model, speech, guest)}{gong(model, speech)}\n{gauge(model, guest)}",
    ]
    :traded(trade) => ["{of_trade(model, trade, guest)}\n{gauge(model, guest)}"]
    :proposed(made, replaced) => {
      first = if replaced is some(earlier) {
        news(model, actor, :withdrew(earlier), guest)
      } else {
        []
      }

      if made.has(guest) { first + [of_proposal(model, made, guest)] } else { first }
    }
    :renewed(_, offer) | :accepted(offer) | :declined(offer) | :withdrew(offer)
      if not offer.has(guest) => []
    :renewed(_, offer) => [
      "{actor} renews an offer, under a new number.\n{entry(model, offer, guest)}{prompt(offer, guest)}",
    ]
    :accepted(offer) => ["{actor} accepts offer {offer.number}. {reminder(offer)}"]
    :declined(offer) => ["{actor} declines offer {offer.number}."]
    :withdrew(offer) => ["Offer {offer.number} is withdrawn."]
  }
}

fn spelled(limbs: [(Socket, Kind)]) -> Text {
  limbs.map(((socket, kind)) => "{socket.name} {kind.title}").join(", ")
}

fn listed(body: [Kind], sockets: [Socket]) -> Text { spelled(limbs_at(body, sockets)) }

fn glossed(said: Words) -> Text { english.gloss(Sentence { words: said }) }

fn translated(said: Words) -> Text { english.translation(Sentence { words: said }) }

// ## Exchanges

const popping = "You hear limbs pop out of their sockets, but can't see whose."

fn of_speech(model: Model, speech: Speech, guest: Str) -> Text {
  response = reaction(speech.local, model.bodies[Int(speech.local)], speech.said)
  own = speech.parts.first_where(part => part.name == guest) else {
    if not model.can(guest, :see) { return popping }
    return "{swap_in(model, speech, guest)}\n{response}"
  }

  outcome = if not model.can(guest, :see) {
    "You can't see what {speech.local.name} makes of it."
  } else if speech.payment is :too_few_voices {
    "{response}\nNobody is paid: that great chore takes {model.most_worn} voices."
  } else {
    response
  }

  "{swap_in(model, speech, guest)}\n{outcome}{changes(speech.before[own.body], model.bodies[own.body])}"
}

// Who gave what to the local, and what came back.
fn swap_in(model: Model, speech: Speech, guest: Str) -> Text {
  Speech { local, parts, before, .. } = speech
  if parts is [speaker] {
    subject = if speaker.name == guest { "You speak" } else { "{speaker.name} speaks" }
    return "{subject} to {local.name}:\n{handed(before, speaker, Int(local))}"
  }

  var text = "{english.series(parts.map(part => copy part.name))} speak to {local.name}:"
  for part in parts {
    text.add("\n  {part.name} gave  {listed(before[part.body], part.sockets)}")
  }

  if parts.first_where(part => part.name == guest) is some(own) and not model.can(guest, :see) {
    return "{text}\n  you got  {listed(model.bodies[own.body], own.sockets)}"
  }

  "{text}\n  returned  {listed(before[Int(local)], parts.flat_map(part => copy part.sockets))}"
}

fn of_trade(model: Model, trade: Proposal, guest: Str) -> Text {
  [maker, taker] = trade.parts else panic("a trade has two sides")
  shown = "{maker.name} speaks to {taker.name}:\n{handed(trade.bodies, maker, taker.body)}"
  if not trade.has(guest) {
    return if model.can(guest, :see) { shown } else { popping }
  }

  body = trade.part(guest).body
  "{shown}{changes(trade.bodies[body], model.bodies[body])}"
}

fn handed(before: [List<Kind>], giver: Part, other: Int) -> Text {
  (given, returned) =
    (listed(before[giver.body], giver.sockets), listed(before[other], giver.sockets))
  "  given     {given}\n  returned  {returned}"
}

fn reaction(local: Local, body: [Kind], said: Words) -> Text {
  [some(deed), some(_), ..] =
    said else return "{local.name} wobbles politely. That was only small talk."
  (skill, gloss) = (skill_for(deed), "  ({glossed(said)})")
  if skill.is_in(body) {
    return "{local.name} hurries off to {translated(said)}.\n{gloss}"
  }

  "{local.name} tries to {translated(said)},\n{gloss}\nbut can't {skill.name}: that takes {skill.limbs}."
}

fn changes(before: [Kind], after: [Kind]) -> Text {
  Skill.all
    .map(skill => match (skill.is_in(before), skill.is_in(after)) {
      (true, false) => "\nYou can no longer {skill.name}: that takes {skill.limbs}."
      (false, true) => "\nYou can {skill.name} now."
      else => ""
    })
    .join("")
}

fn gong(model: Model, speech: Speech) -> Text {
  :shares(shares) = speech.payment else return ""
  earnings = List.filled_by(
    shares.size,
    at => "{speech.parts[at].name} earns {shares[at].with_noun("pearl", "pearls")}",
  )
  last = if model.chores.is_empty() { "\nThat was the last chore!" } else { "" }
  "\nGONG! {english.series(earnings)} for: {translated(speech.said)}.{last}"
}

fn gauge(model: Model, guest: Str) -> Text {
  left = 16 - model.water
  is_at_risk = 1 <= left <= 3 and model.worn.has(guest) and not model.can(guest, :swim)
  warning = if is_at_risk { ". FIND TWO FINS!" } else { "" }
  "Tide [{"~".repeat(model.water)}{".".repeat(left)}] {left.with_noun("exchange", "exchanges")} left{warning}"
}

pub fn notes(model: Model, name: Str) -> Text {
  sightings = model.notes(name)
  if sightings.is_empty() { return "You haven't seen anyone make a request yet." }
  sightings.map(sighting => "{spelled(sighting.given)}\n  = {glossed(sighting.said)}").join("\n")
}

// ## Offers

fn of_proposal(model: Model, offer: Proposal, guest: Str) -> Text {
  shown = if offer.local is not none {
    entry(model, offer, guest)
  } else if guest == offer.from {
    "You make offer {offer.number} to {offer.parts[1].name}:\n{trade_terms(offer, guest)}"
  } else {
    "{offer.from} makes you an offer:\n{trade_terms(offer, guest)}"
  }

  "{shown}{prompt(offer, guest)}"
}

// What `offers` shows a party.
fn entry(model: Model, offer: Proposal, guest: Str) -> Text {
  heading = "Offer {offer.number}, from {offer.from}"
  terms = match offer.local {
    some(local) => "{heading}, is a chorus to {local.name}:\n{chorus_terms(model, offer, guest)}"
    none => "{heading} to {offer.parts[1].name}:\n{trade_terms(offer, guest)}"
  }

  "{terms}\n{reminder(offer)}"
}

fn trade_terms(trade: Proposal, guest: Str) -> Text {
  (own, other) = (trade.part(guest), trade.parts[if guest == trade.from { 1 } else { 0 }])
  (mine, theirs) = (trade.bodies[own.body], trade.bodies[other.body])
  "  you'd give  {listed(mine, own.sockets)}\n  you'd get   {listed(theirs, own.sockets)}"
}

fn chorus_terms(model: Model, chorus: Proposal, guest: Str) -> Text {
  stakes = chorus.stakes(guest)
  var text = ""
  for at, part in chorus.parts {
    text.add("  {part.name} would give  {spelled(stakes.given[at])}\n")
  }

  if not model.can(guest, :see) { return "{text}You can't see what you'd get." }

  text.add("  you'd get  {spelled(stakes.got)}")
  for skill in stakes.losses {
    text.add("\nYou could no longer {skill.name}: that takes {skill.limbs}.")
  }

  text
}

fn reminder(offer: Proposal) -> Text { "Yet to accept: {offer.awaited().join(", ")}." }

fn prompt(offer: Proposal, guest: Str) -> Text {
  if offer.awaited().has(guest) { "\nTo agree: accept {offer.number}" } else { "" }
}

pub fn offers(model: Model, name: Str) -> Text {
  entries = model.numbers_for(name).map(number => entry(model, model.proposals[number], name))
  if entries.is_empty() { "You have no open offers." } else { entries.join("\n") }
}

pub fn nothing_to_withdraw(model: Model, name: Str) -> Text {
  choices = model.numbers_for(name).map(number => "decline {number}").join(" or ")
  if choices.is_empty() { return "You have no such offer." }
  "You have no offer of your own. To back out of another's, type: {choices}"
}
