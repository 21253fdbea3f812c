// Handles one connection: first until its player joins a village, and then for the visit.
import net
import shared_state
import tasks
import server/config
import server/listener
import ./command
import ./help
import ./refusal { Refusal }
import ./world { Seat, Shared, framed }

const max_line_size = 512
const guest_idle_timeout = 1h  // A guest may do nothing but listen while the others plan.

pub const options: listener.Options = listener.Options {
  idle_timeout: 5m,
  shutdown_timeout: 4s,
  files_per_connection: 0,
  memory_per_connection: 20_480 + 2 * world.max_outbox_size,
  limits: tasks.Limits { cpu: :per_slice(10s), memory: 4 << 20 },
}

// However a connection ends, its Member is dropped, and that takes the guest out of the village.
unique type Member { seat: Seat } cleanup leave(seat)

fn leave(seat: Seat) {
  shared_state.change(Shared, (state, tx) => state.leave(edit tx, seat))
}

pub fn handle_connection(edit connection: listener.Connection) {
  connection.send(framed(help.welcome))
  loop {
    connection.mark_idle()
    line = connection.read_line(max_line_size)
    request = command.parse(line) catch refusal {
      connection.send(framed(refusal.explain()))
      continue
    }

    match request {
      :blank => {}
      :rules => connection.send(framed(help.rules()))
      :help => connection.send(framed(help.commands()))
      :quit => return connection.send(framed("Goodbye."))
      :play(_) => connection.send(framed(Refusal.not_joined.explain()))
      :join(village, name) => {
        member = join(Seat { village, name }) catch refusal {
          connection.send(framed(refusal.explain()))
          continue
        }

        return visit(edit connection, member.seat)
      }
    }
  }
}

fn join(seat: Seat) -> Member fails Refusal {
  if not config.has_memory_for_growth() { fail Refusal.server_full }
  shared_state.change(Shared, (state, tx) => state.join(edit tx, seat))
  Member { seat }
}

// From here on, every reply goes through the outbox, to keep it in order with the village's news.
fn visit(edit connection: listener.Connection, seat: Seat) {
  connection.idle_timeout = guest_idle_timeout
  connection.write_timeout = guest_idle_timeout  // Or else a flood of news would cut that short.
  var has_quit = false
  loop {
    connection.send(shared_state.change(Shared, (state, _) => state.take_outbox(seat)))
    if has_quit { return }

    connection.mark_idle()
    line = connection.read_line_or(
      max_line_size,
      seat.doorbell(),
      () => shared_state.read(Shared, state => state.has_output(seat)),
    ) else continue

    has_quit = obey(seat, line) catch refusal {
      reply(seat, refusal.explain())
      false
    }
  }
}

// Returns true if the guest has quit.
fn obey(seat: Seat, line: [u8]) -> Bool fails Refusal {
  request = command.parse(line)
  match request {
    :blank => {}
    :rules => reply(seat, help.rules())
    :help => reply(seat, help.commands())
    :quit => reply(seat, "Goodbye.")
    :join(_, _) => fail Refusal.already_joined
    :play(order) => shared_state.change(Shared, (state, tx) => state.run(edit tx, seat, order))
  }

  request is :quit
}

fn reply(seat: Seat, text: Str) {
  shared_state.change(Shared, (state, _) => state.reply(seat, text))
}

pub fn send_goodbye(socket: net.Conn, reason: listener.EndReason) {
  text = match reason {
    :full => Refusal.server_full.explain()
    :idle => "You've been still for too long. Goodbye."
    :too_long => "That line is over {max_line_size} bytes. Goodbye."
    :draining => "The server is stopping. Goodbye."
    :stopped(_) | :closed | :aborted => return
  }

  _ = Net.write(socket, framed(text))
}
