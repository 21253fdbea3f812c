// Carries out a guest's command in a village, and decides who is told what.
import ./command { Command }
import ./names { Name }
import ./village { Village }

pub data Message { to: Name, text: Text }

pub fn arrive(edit village: Village, name: Name) -> List<Message> {
  village.arrive(name)
  announce(
    village,
    name,
    "Your boat drops anchor off {village.name}.",
    "{name} climbs into the boat.",
  )
}

pub fn depart(edit village: Village, name: Name) -> List<Message> {
  village.depart(name)
  tell_everyone(village, "{name} has gone.")
}

pub fn run(village: Village, name: Name, command: Command) -> List<Message> {
  match command {
    :chat(text) => tell_everyone(village, "<{name}> {text}")
  }
}

fn tell_everyone(village: Village, text: Str) -> List<Message> {
  village.guests.map(guest => Message { to: guest.name, text })
}

// Tells one guest `own`, and the rest `others`.
fn announce(village: Village, name: Name, own: Str, others: Str) -> List<Message> {
  village.guests.map(guest => Message {
    to: guest.name,
    text: if guest.name == name { own } else { others },
  })
}
