// Carries out a guest's command in a village, and decides who is told what.
import ./command { Command }
import ./names { Name }
import ./views
import ./village { Village }

pub data Message { to: Name, text: Text }

pub fn arrive(edit village: Village, name: Name) -> List<Message> {
  village.arrive(name)
  announce(
    village,
    name,
    "Your boat drops anchor off {village.name}.\n{views.beach(village)}",
    "{name} climbs into the boat.",
  )
}

pub fn depart(edit village: Village, name: Name) -> List<Message> {
  village.depart(name)
  tell_everyone(village, "{name} has gone.")
}

pub fn run(edit village: Village, name: Name, command: Command) -> List<Message> {
  match command {
    :chat(text) => tell_everyone(village, "<{name}> {text}")
    :wear(number) => {
      village.wear(name, number)
      announce(
        village,
        name,
        "You pull on body {number} and walk up to the village.\n{views.portrait(village.body(name))}",
        "{name} walks up to the village in body {number}.",
      )
    }
    :me => reply(name, views.portrait(village.body(name)))
    :look => {
      if village.worn_by(name) is none { return reply(name, views.beach(village)) }
      village.check_can(name, :see)
      reply(name, views.square(village))
    }
    :move(from, to) => {
      village.rearrange(name, from, to)
      reply(name, views.portrait(village.body(name)))
    }
  }
}

fn reply(name: Name, text: Str) -> List<Message> { [Message { to: name, text }] }

fn tell_everyone(village: Village, text: Str) -> List<Message> {
  village.guests.map(guest => Message { to: guest.name, text })
}

// Tells one guest `own`, and the rest `others`.
fn announce(village: Village, name: Name, own: Str, others: Str) -> List<Message> {
  village.guests.map(guest => Message {
    to: guest.name,
    text: if guest.name == name { own } else { others },
  })
}
