// The state that all connections share: the villages, and what each guest has yet to be sent. A
// change runs on a draft, so one that's refused or that panics leaves the state as it was.
import shared_state { KeyQueue, SharedState, Table, Tx, Visitor }
import tasks
import ./command { Command }
import ./names { Name }
import ./play { Message }
import ./refusal { Refusal }
import ./village { Village }

const max_villages = 10_000
pub const max_outbox_size = 64 << 10  // A guest who falls further behind is disconnected.
const output_added = tasks.Notify.new()

// Identifies a connected guest.
pub data Seat { village: Name, name: Name }

// What a guest has yet to be sent. If `is_last` is set, the connection ends after that.
pub data Outbox { text: Text = "", is_last: Bool = false }

pub shared port Shared = SharedState<World>

pub type World {
  seed: Int,
  villages: Table<Name, Village> = Table(),
  deserted: KeyQueue<Name> = KeyQueue(),  // the villages with no guests, longest empty first
  outboxes: Table<Seat, Outbox> = Table(),
}

fn World.visit_tables(edit self, edit visitor: Visitor) {
  @villages.visit(edit visitor)
  @deserted.visit(edit visitor)
  @outboxes.visit(edit visitor)
}

pub fn new(seed: Int) -> SharedState<World> { shared_state.new(World { seed }, World.visit_tables) }

// Is woken when something is added to this seat's outbox.
pub fn Seat.doorbell(self) -> tasks.Notify { output_added.derive_from_text("{@village} {@name}") }

// Every message ends with an empty line, and has none inside it.
pub fn framed(text: Str) -> Text { "{text}\n\n" }

pub fn World.join(edit self, edit tx: Tx, seat: Seat) {
  if not @villages.has(seat.village) { @found(seat.village) }
  @deserted.remove(seat.village)
  messages = play.arrive(edit @villages.at_to_edit(seat.village), seat.name)
  @outboxes.put(seat, Outbox {})
  @deliver(edit tx, seat.village, messages)
}

// A village that's forgotten to make room gets the same language if it's founded again.
fn World.found(edit self, name: Name) {
  if @villages.size() >= max_villages {
    @villages.remove(@deserted.pop_front() else fail Refusal.server_full)
  }

  @villages.put(name, Village(@seed, name))
}

pub fn World.leave(edit self, edit tx: Tx, seat: Seat) {
  messages = play.depart(edit @villages.at_to_edit(seat.village), seat.name)
  @outboxes.remove(seat)
  if @villages.at(seat.village).guests.is_empty() { @deserted.push_back(seat.village) }
  @deliver(edit tx, seat.village, messages)
}

pub fn World.run(edit self, edit tx: Tx, seat: Seat, command: Command) {
  messages = play.run(edit @villages.at_to_edit(seat.village), seat.name, command)
  @deliver(edit tx, seat.village, messages)
}

fn World.deliver(edit self, edit tx: Tx, village: Name, messages: [Message]) {
  for message in messages {
    @tell(edit tx, Seat { village, name: message.to }, message.text)
  }
}

pub fn World.tell(edit self, edit tx: Tx, seat: Seat, text: Str) {
  if @outboxes.at(seat).is_last { return }
  edit outbox = @outboxes.at_to_edit(seat)
  outbox.is_last = outbox.text.size + text.size > max_outbox_size
  outbox.text.add(framed(if outbox.is_last { "You fell too far behind. Goodbye." } else { text }))
  tx.wake_all(seat.doorbell())
}

pub fn World.has_output(self, seat: Seat) -> Bool { not @outboxes.at(seat).text.is_empty() }

pub fn World.take_outbox(edit self, seat: Seat) -> Outbox {
  replace(edit @outboxes.at_to_edit(seat), Outbox {})
}
