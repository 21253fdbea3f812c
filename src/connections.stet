// Handles one connection: first until its player joins a village, and then for the visit.
import net
import shared_state
import tasks
import server/config
import server/listener
import ./command
import ./help
import ./refusal { Refusal }
import ./world { Seat, Shared, framed }

const max_line_size = 512
const batch_size = 16 << 10  // Answers are written once this much is ready, or no line is waiting.
const guest_idle_timeout = 1h  // A guest may do nothing but listen while the others plan.

// What the listener allows by default for any connection, with its task and its buffers.
const base_memory = 20_480

// A guest who isn't reading can hold two full outboxes: one that's being written, along with the
// batch that it was added to, and another that fills up meanwhile.
const backlog_memory = batch_size + 2 * world.max_outbox_size

pub const options: listener.Options = listener.Options {
  idle_timeout: 5m,
  shutdown_timeout: 4s,
  files_per_connection: 0,
  memory_per_connection: base_memory + backlog_memory,
  limits: tasks.Limits { cpu: :per_slice(10s), memory: 4 << 20 },
}

// However a connection ends, its Member is dropped, and that takes the guest out of the village.
unique type Member { seat: Seat } cleanup leave_village(seat)

fn join_village(seat: Seat) -> Member fails Refusal {
  if not config.has_memory_for_growth() { fail Refusal.server_full }
  shared_state.change(Shared, (state, tx) => state.join(edit tx, seat))
  Member { seat }
}

fn leave_village(seat: Seat) {
  shared_state.change(Shared, (state, tx) => state.leave(edit tx, seat))
}

pub fn handle_connection(edit connection: listener.Connection) {
  connection.send(framed(help.welcome))
  loop {
    var member: Member? = none
    connection.mark_idle()
    answer = obey(edit member, connection.read_line(max_line_size))
    if answer.text is some(text) { connection.send(framed(text)) }
    if answer.has_quit { return }
    if take member is some(joined) { return visit(edit connection, joined) }
  }
}

pub fn send_goodbye(socket: net.Conn, reason: listener.EndReason) {
  text = match reason {
    :full => Refusal.server_full.explain()
    :idle => "You've been still for too long. Goodbye."
    :too_long => "That line is over {max_line_size} bytes. Goodbye."
    :draining => "The server is stopping. Goodbye."
    :stopped(_) | :closed | :aborted => return
  }

  _ = Net.write(socket, framed(text))
}

// ## One line

// There's no text for a blank line, or for one that the village has answered through the outbox.
data Answer { text: Text? = none, has_quit: Bool = false }

fn refused(refusal: Refusal) -> Answer { Answer { text: refusal.explain() } }

// Carries out a player's line. They're a member once they have joined a village.
inline fn obey(edit member: Member?, typed: [u8]) -> Answer {
  carry_out(edit member, command.parse(typed)) catch refusal { refused(refusal) }
}

inline fn carry_out(edit member: Member?, line: command.Line) -> Answer fails Refusal {
  match line {
    :blank => Answer {}
    :rules => Answer { text: help.rules() }
    :help => Answer { text: help.commands() }
    :quit => Answer { text: "Goodbye.", has_quit: true }
    :join(village, name) => {
      if member is not none { return refused(:already_joined) }
      member = join_village(Seat { village, name })
      Answer {}
    }
    :play(order) => {
      guest = member else return refused(:not_joined)
      shared_state.change(Shared, (state, tx) => state.run(edit tx, guest.seat, order))
      Answer {}
    }
  }
}

// ## A visit

// A guest's connection. They leave the village as soon as their lines end, and it stays open until
// they've been sent the rest.
type Session {
  member: Member?,                      // none once they have left
  unsent: Text = "",                    // what has been taken from the outbox
  failure: listener.EndReason? = none,  // why their lines ended, unless they quit
}

// From here on, every answer goes through the outbox, to keep it in order with the village's news.
fn visit(edit connection: listener.Connection, take member: Member) {
  connection.idle_timeout = guest_idle_timeout
  connection.write_timeout = guest_idle_timeout
  connection.flush()

  var session = Session { member }
  while session.member is some(guest) {
    session.unsent.add(take_outbox(guest.seat))

    // Lines that arrived together are answered together.
    if session.unsent.size >= batch_size or not connection.buffered().has('\n') {
      batch = replace(edit session.unsent, "")
      rest = write_without_waiting(connection.socket, batch)
      if not rest.is_empty() { session.obey_while_writing(edit connection, rest) }
      if session.member is none { break }
    }

    connection.mark_idle()
    session.obey_next_line(edit connection, has_output)
  }

  write_patiently(connection.socket, write_without_waiting(connection.socket, session.unsent))
  if session.failure is some(reason) { fail reason }
}

// Waits for a line and carries it out, unless `stop_waiting` is true first.
fn Session.obey_next_line(
  edit self,
  edit connection: listener.Connection,
  stop_waiting: concurrent nonblocking fn(Seat) -> Bool,
) {
  guest = @member else return
  line = (connection.read_line_or(
    max_line_size,
    guest.seat.doorbell(),
    () => stop_waiting(guest.seat),
  ) catch reason {
    @failure = reason
    return @end_visit()
  }) else return

  answer = obey(edit @member, line)
  if answer.text is some(text) and @member is some(asker) { reply(asker.seat, text) }
  if answer.has_quit { @end_visit() }
}

// The outbox goes with the seat, which another guest may take at once, so this empties it first.
fn Session.end_visit(edit self) {
  member = @member.take() else return
  @unsent.add(take_outbox(member.seat))
  _ = take member  // This runs its cleanup, `leave_village`.
}

// Whether a write that had to wait has finished.
shared port SlowWrite = Progress { finish, is_finished }

type Progress { is_done: Bool = false }

fn Progress.finish(edit self) { @is_done = true }

fn Progress.is_finished(self) -> Bool { @is_done }

// Goes on obeying the guest until they have read these bytes. If it only wrote, another guest could
// hold up a `withdraw` by flooding them with news.
fn Session.obey_while_writing(edit self, edit connection: listener.Connection, bytes: [u8]) {
  (socket, doorbell) = (connection.socket, @member?.seat.doorbell())
  with SlowWrite = Progress {} {
    _ = tasks.all(
      () => while @can_take_a_line() and not SlowWrite.is_finished() {
        @obey_next_line(edit connection, _ => SlowWrite.is_finished())
      },
      () => {
        write_patiently(socket, bytes)
        SlowWrite.finish()
        if doorbell is some(bell) { bell.wake_all() }
      },
    )
  }
}

// Only a guest's own unread answers hold up their lines.
fn Session.can_take_a_line(self) -> Bool { @member is some(guest) and not is_backed_up(guest.seat) }

// Returns the part that the network had no room for.
fn write_without_waiting(socket: net.ConnId, bytes: [u8]) -> [u8] {
  if bytes.is_empty() { return bytes }
  :sent(size) = Net.write_some(socket, bytes) else fail listener.EndReason.aborted
  bytes[size..]
}

// This waits as long as a guest may be silent, or a flood of news could cut their visit short.
fn write_patiently(socket: net.ConnId, bytes: [u8]) {
  if bytes.is_empty() { return }
  (outcome, _) = net.write_counted(socket, bytes, guest_idle_timeout)
  if outcome is not :sent { fail listener.EndReason.aborted }
}

// ## The outbox

fn reply(seat: Seat, text: Str) {
  shared_state.change(Shared, (state, _) => state.reply(seat, text))
}

fn has_output(seat: Seat) -> Bool { shared_state.read(Shared, state => state.has_output(seat)) }

fn is_backed_up(seat: Seat) -> Bool { shared_state.read(Shared, state => state.is_backed_up(seat)) }

fn take_outbox(seat: Seat) -> Text {
  shared_state.change(Shared, (state, _) => state.take_outbox(seat))
}
