// The state that all connections share: the villages, and what each guest has yet to be sent. A
// change runs on a draft, so one that's refused or that panics leaves the state as it was.
import shared_state { KeyQueue, SharedState, Table, Tx, Visitor }
import tasks
import ./command { Command }
import ./names { Name }
import ./play { Message }
import ./refusal { Refusal }
import ./village { Village }

const max_villages = 10_000
const max_news_size = 64 << 10  // A guest who falls further behind misses news.
const max_answers_size = 64 << 10  // A guest's lines wait while this much is unread.
pub const max_outbox_size = max_news_size + max_answers_size  // Its last answer may go over.
const missed_news = "You fell too far behind, and missed some news. Try: me, look, chores, notes"
const output_added = tasks.Notify.new()

// Identifies a connected guest.
pub data Seat { village: Name, name: Name }

// What a guest has yet to be sent. News and the answers to their own lines are limited separately,
// so that neither can crowd out the other.
data Outbox {
  text: Text = "",
  answers_size: Int = 0,
  is_full: Bool = false,  // It takes no more news until it has been emptied.
}

pub shared port Shared = SharedState<World>

pub type World {
  seed: Int,
  villages: Table<Name, Village> = Table(),
  deserted: KeyQueue<Name> = KeyQueue(),  // the villages with no guests, longest empty first
  outboxes: Table<Seat, Outbox> = Table(),
}

fn World.visit_tables(edit self, edit visitor: Visitor) {
  @villages.visit(edit visitor)
  @deserted.visit(edit visitor)
  @outboxes.visit(edit visitor)
}

pub fn new(seed: Int) -> SharedState<World> { shared_state.new(World { seed }, World.visit_tables) }

// Is woken when something is added to this seat's outbox.
pub fn Seat.doorbell(self) -> tasks.Notify { output_added.derive_from_text("{@village} {@name}") }

// Every message ends with an empty line, and has none inside it.
pub fn framed(text: Str) -> Text { "{text}\n\n" }

pub fn World.join(edit self, edit tx: Tx, seat: Seat) {
  if not @villages.has(seat.village) { @found(seat.village) }
  @deserted.remove(seat.village)
  messages = play.arrive(edit @villages.at_to_edit(seat.village), seat.name)
  @outboxes.put(seat, Outbox {})
  @deliver(edit tx, seat, messages)
}

// A village that's forgotten to make room gets the same language if it's founded again.
fn World.found(edit self, name: Name) {
  if @villages.size() >= max_villages {
    @villages.remove(@deserted.pop_front() else fail Refusal.server_full)
  }

  @villages.put(name, Village(@seed, name))
}

pub fn World.leave(edit self, edit tx: Tx, seat: Seat) {
  messages = play.depart(edit @villages.at_to_edit(seat.village), seat.name)
  @outboxes.remove(seat)
  if @villages.at(seat.village).guests.is_empty() { @deserted.push_back(seat.village) }
  @deliver(edit tx, seat, messages)
}

pub fn World.run(edit self, edit tx: Tx, seat: Seat, command: Command) {
  messages = play.run(edit @villages.at_to_edit(seat.village), seat.name, command)
  @deliver(edit tx, seat, messages)
}

fn World.deliver(edit self, edit tx: Tx, actor: Seat, messages: [Message]) {
  for message in messages {
    if message.to == actor.name {
      @reply(actor, message.text)
    } else {
      @pass_on(edit tx, Seat { village: actor.village, name: message.to }, message.text)
    }
  }
}

// Answers a guest's own line. It needs no limit and no doorbell, since only the guest's connection
// calls it, and that stops reading lines once `is_backed_up` is true.
pub fn World.reply(edit self, seat: Seat, text: Str) {
  answer = framed(text)
  edit outbox = @outboxes.at_to_edit(seat)
  outbox.text.add(answer)
  outbox.answers_size += answer.size
}

pub fn World.is_backed_up(self, seat: Seat) -> Bool {
  @outboxes.at(seat).answers_size >= max_answers_size
}

// Tells a guest what another has done. Others decide how much of that there is, so too much of it
// mustn't cost the guest their place.
fn World.pass_on(edit self, edit tx: Tx, seat: Seat, news: Str) {
  if @outboxes.at(seat).is_full { return }
  edit outbox = @outboxes.at_to_edit(seat)
  outbox.is_full = outbox.text.size - outbox.answers_size + news.size > max_news_size
  outbox.text.add(framed(if outbox.is_full { missed_news } else { news }))
  tx.wake_all(seat.doorbell())
}

pub fn World.has_output(self, seat: Seat) -> Bool { not @outboxes.at(seat).text.is_empty() }

pub fn World.take_outbox(edit self, seat: Seat) -> Text {
  replace(edit @outboxes.at_to_edit(seat), Outbox {}).text
}
