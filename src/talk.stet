// Handles one connection: first until its player joins a village, and then for the visit.
import net
import shared_state
import tasks
import server/config
import server/listener
import ./command
import ./help
import ./refusal { Refusal }
import ./world { Seat, Shared, framed }

const max_line_size = 512
const batch_size = 16 << 10
const guest_idle_timeout = 1h  // A guest may do nothing but listen while the others plan.

pub const options: listener.Options = listener.Options {
  idle_timeout: 5m,
  shutdown_timeout: 4s,
  files_per_connection: 0,
  memory_per_connection: 20_480 + batch_size + 2 * world.max_outbox_size,
  limits: tasks.Limits { cpu: :per_slice(10s), memory: 4 << 20 },
}

// However a connection ends, its Member is dropped, and that takes the guest out of the village.
unique type Member { seat: Seat } cleanup leave_village(seat)

fn join_village(seat: Seat) -> Member fails Refusal {
  if not config.has_memory_for_growth() { fail Refusal.server_full }
  shared_state.change(Shared, (state, tx) => state.join(edit tx, seat))
  Member { seat }
}

fn leave_village(seat: Seat) {
  shared_state.change(Shared, (state, tx) => state.leave(edit tx, seat))
}

pub fn handle_connection(edit connection: listener.Connection) {
  connection.send(framed(help.welcome))
  var member: Member? = none
  while member is none {
    connection.mark_idle()
    answer = obey(edit member, connection.read_line(max_line_size))
    if answer.text is some(text) { connection.send(framed(text)) }
    if answer.has_quit { return }
  }

  visit(edit connection, member)
}

// ## One line

// There's no text for a blank line, or for one that the village has answered through the outbox.
data Answer { text: Text? = none, has_quit: Bool = false }

// Carries out a player's line. They're a member once they have joined a village.
fn obey(edit member: Member?, line: [u8]) -> Answer {
  carry_out(edit member, command.parse(line)) catch refusal { Answer { text: refusal.explain() } }
}

fn carry_out(edit member: Member?, request: command.Request) -> Answer fails Refusal {
  match request {
    :blank => Answer {}
    :rules => Answer { text: help.rules() }
    :help => Answer { text: help.commands() }
    :quit => Answer { text: "Goodbye.", has_quit: true }
    :join(village, name) => {
      if member is not none { fail Refusal.already_joined }
      member = join_village(Seat { village, name })
      Answer {}
    }
    :play(order) => {
      guest = member else fail Refusal.not_joined
      shared_state.change(Shared, (state, tx) => state.run(edit tx, guest.seat, order))
      Answer {}
    }
  }
}

// A guest's connection. They leave the village as soon as their lines end, and it stays open until
// they've been sent the rest.
type Session {
  seat: Seat,
  member: Member?,
  unsent: Text = "",                    // what has been taken from the outbox
  failure: listener.EndReason? = none,  // why their lines ended, unless they quit
}

// From here on, every reply goes through the outbox, to keep it in order with the village's news.
fn visit(edit connection: listener.Connection, take member: Member?) {
  connection.idle_timeout = guest_idle_timeout
  connection.write_timeout = guest_idle_timeout
  connection.flush()

  seat = copy (member else return).seat
  var session = Session { seat, member }
  while session.member is not none {
    session.unsent.add(take_outbox(seat))

    // Lines that arrived together are answered together.
    if session.unsent.size >= batch_size or not connection.buffered().has('\n') {
      session.send(edit connection)
      if session.member is none { break }
    }

    connection.mark_idle()
    session.obey_next_line(edit connection, () => has_output(seat))
  }

  session.send(edit connection)
  if session.failure is some(reason) { fail reason }
}

// Whether a write that had to wait has finished.
shared port SlowWrite = Progress { finish, is_finished }

type Progress { is_done: Bool = false }

fn Progress.finish(edit self) { @is_done = true }

fn Progress.is_finished(self) -> Bool { @is_done }

// Unlike `connection.send`, this goes on obeying the guest while it waits for them to read.
// Otherwise another guest could hold up a `withdraw` by flooding them with news.
fn Session.send(edit self, edit connection: listener.Connection) {
  if @unsent.is_empty() { return }
  (socket, doorbell, text) = (connection.socket, @seat.doorbell(), replace(edit @unsent, ""))
  :sent(size) = Net.write_some(socket, text) else fail listener.EndReason.aborted
  if size == text.size { return }

  with SlowWrite = Progress {} {
    _ = tasks.all(
      () => while @member is not none and not SlowWrite.is_finished() and not is_backed_up(@seat) {
        @obey_next_line(edit connection, () => SlowWrite.is_finished())
      },
      () => {
        // With any less time, a flood of news would cut the guest's visit short.
        (outcome, _) = net.write_counted(socket, text.bytes[size..], guest_idle_timeout)
        if outcome is not :sent { fail listener.EndReason.aborted }
        SlowWrite.finish()
        doorbell.wake_all()
      },
    )
  }
}

// Waits for a line and carries it out, unless `stop_waiting` is true first.
fn Session.obey_next_line(
  edit self,
  edit connection: listener.Connection,
  stop_waiting: concurrent nonblocking fn() -> Bool,
) {
  line = (connection.read_line_or(max_line_size, @seat.doorbell(), stop_waiting) catch reason {
    @failure = reason
    return @leave()
  }) else return

  answer = obey(edit @member, line)
  if answer.text is some(text) { reply(@seat, text) }
  if answer.has_quit { @leave() }
}

// The outbox goes with the seat, which another guest may take at once.
fn Session.leave(edit self) {
  @unsent.add(take_outbox(@seat))
  @member = none
}

fn reply(seat: Seat, text: Str) {
  shared_state.change(Shared, (state, _) => state.reply(seat, text))
}

fn has_output(seat: Seat) -> Bool { shared_state.read(Shared, state => state.has_output(seat)) }

fn is_backed_up(seat: Seat) -> Bool { shared_state.read(Shared, state => state.is_backed_up(seat)) }

fn take_outbox(seat: Seat) -> Text {
  shared_state.change(Shared, (state, _) => state.take_outbox(seat))
}

pub fn send_goodbye(socket: net.Conn, reason: listener.EndReason) {
  text = match reason {
    :full => Refusal.server_full.explain()
    :idle => "You've been still for too long. Goodbye."
    :too_long => "That line is over {max_line_size} bytes. Goodbye."
    :draining => "The server is stopping. Goodbye."
    :stopped(_) | :closed | :aborted => return
  }

  _ = Net.write(socket, framed(text))
}
