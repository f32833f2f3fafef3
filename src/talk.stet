// Handles one connection: it reads each line, and sends the reply.
import net
import tasks
import server/listener
import ./command
import ./words { WordList }

const max_line_size = 256

pub const options: listener.Options = listener.Options {
  shutdown_timeout: 4s,
  files_per_connection: 0,
  limits: tasks.Limits { cpu: :per_slice(10s), memory: 16 << 20 },
}

pub fn handle_connection(edit connection: listener.Connection, list: WordList) {
  loop {
    connection.mark_idle()
    line = connection.read_line(max_line_size)
    request = command.parse(line) catch mistake {
      connection.send("No: {mistake.advice}\n")
      continue
    }

    match request {
      :check(word) => {
        verdict = if list.has(word) { "is" } else { "isn't" }
        connection.send("{word.upper_ascii()} {verdict} in the word list.\n")
      }
      :help => connection.send(command.help)
      :quit => return connection.send("Goodbye.\n")
      else => connection.send("No: no game has been started.\n")
    }
  }
}

// The listener calls this whenever a connection ends, unless handle_connection returned normally.
pub fn send_goodbye(socket: net.Conn, reason: listener.EndReason) {
  match reason {
    :full => _ = Net.write(socket, "The server is full. Try again later.\n")
    :too_long => _ = Net.write(socket, "That line is too long. Goodbye.\n")
    :draining => _ = Net.write(socket, "The server is shutting down. Goodbye.\n")
    :idle | :stopped(_) | :closed | :aborted => {}
  }
}
