// What the tests of the game share. They play in the village mossy, as its guests would.
import ./command
import ./names { Name }
import ./play { Message }
import ./village { Village }

pub const unseen = "You hear limbs pop out of their sockets, but can't see whose."

// These guests wear bodies 1, 2 and so on, and dan is in the boat.
pub fn ashore(names: [Name], seed: Int = 0) -> Village {
  var village = Village(seed, "mossy")
  village.arrive("dan")
  for index, name in names {
    village.arrive(name)
    village.wear(name, index + 1)
  }

  village
}

// What the guests were told of one line.
pub data Told { all: List<Message> }

// Those who were told anything, in alphabetical order.
pub fn Told.guests(self) -> List<Name> {
  Set.of(@all.map(message => copy message.to)).keys().sorted()
}

pub fn Told.messages(self, name: Name) -> List<Text> {
  expect @guests().has(name)
  @all.filter(message => message.to == name).map(message => copy message.text)
}

// All of a guest's messages, with a newline after each.
pub fn Told.text(self, name: Name) -> Text { "{@messages(name).join("\n")}\n" }

pub fn Told.lines(self, name: Name) -> List<Text> { @text(name).lines().map(line => Text(line)) }

// Runs a line that `name` typed, and fails if it's refused.
pub fn enter(edit village: Village, name: Name, line: Str) -> Told {
  :play(order) = command.parse(line) else panic("that isn't a village's command")
  all = play.run(edit village, name, order)
  expect all.all(message => not message.text.contains("\n\n"))
  Told { all }
}

// Like `enter`, but a refusal is explained to whoever typed the line, as on the server.
pub fn attempt(edit village: Village, name: Name, line: Str) -> Told {
  enter(edit village, name, line) catch refusal {
    Told { all: [Message { to: name, text: refusal.explain() }] }
  }
}

// Has ann use up an even number of exchanges, in pairs that undo each other.
pub fn idle(edit village: Village, exchanges: Int) {
  for _ in 0..exchanges { _ = enter(edit village, "ann", "ask ixie tail") }
}

// Has bob accept a chorus that's still waiting for cat. eve has no part in it.
pub fn half_accepted(line: Str) -> Village {
  var village = ashore(["ann", "bob", "cat", "eve"])
  _ = enter(edit village, "ann", line)
  _ = enter(edit village, "bob", "accept 1")
  village
}

// Has ann ask mott to tune the statues with embers, which costs her a fin.
pub fn do_a_chore(edit village: Village) -> Told {
  for line in ["move left back", "move left crown", "move left chest"] {
    _ = enter(edit village, "ann", line)
  }

  enter(edit village, "ann", "ask mott back left crown")
}

// Has cat take body 3, and give away both its stalks.
pub fn add_blind_guest(edit village: Village) {
  village.arrive("cat")
  village.wear("cat", 3)
  expect enter(edit village, "cat", "ask ixie right back").text("cat").contains("can no longer see")
}
