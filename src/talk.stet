// Handles one connection: reads each command, and sends its reply.
import codec
import net
import tasks
import server/listener
import ./command { Command }
import ./lexicon { Lexicon }
import ./queries
import ./reply { Reply }
import ./wire

// RFC 2229 allows a line 1,024 characters, and tells a server to make room for 6,144 bytes.
const max_line_size = 6_144

const mime_header =
  "Content-Type: text/plain; charset=utf-8\r\n" + "Content-Transfer-Encoding: 8bit\r\n\r\n"

const help: Str = embed "help.txt"

pub const options: listener.Options = listener.Options { idle_timeout: 10m, shutdown_timeout: 4s }

type Session { wants_mime: Bool = false, is_over: Bool = false }

pub fn handle_connection(edit connection: listener.Connection, lexicon: Lexicon) {
  message_id = "<{codec.hex(Random.bytes(8))}@quechua-dict>"
  connection.send("220 Quechua dictionary server <mime> {message_id}\r\n")
  var session = Session {}
  while not session.is_over {
    connection.mark_idle()  // A shutdown doesn't wait for a connection that is between requests.
    line = connection.read_line(max_line_size) catch :too_long {
      connection.skip_line()
      connection.send("500 line too long\r\n")
      continue
    }

    answer = session.run(lexicon, command.parse(line)) catch rejection {
      reply.status(rejection.status)
    }

    session.send(edit connection, answer)
  }
}

fn Session.run(edit self, lexicon: Lexicon, request: Command) -> Reply {
  match request {
    :define(database, word) => queries.define(lexicon, database, word)
    :match_word(database, strategy, word) => queries.match_word(lexicon, database, strategy, word)
    :show_strategies => queries.show_strategies()
    :show_databases => queries.show_databases(lexicon)
    :show_info(name) => queries.show_info(lexicon, name)
    :show_server => queries.show_server()
    :client => reply.status("250 ok")
    :status => reply.status("210 up")
    :help => reply.with_text("113 help text follows", help.trim_end())
    :option_mime => {
      @wants_mime = true
      reply.status("250 ok - using MIME headers")
    }
    :quit => {
      @is_over = true
      reply.status("221 bye")
    }
  }
}

fn Session.send(self, edit connection: listener.Connection, answer: Reply) {
  var bytes = List<u8>()
  for part in answer {
    bytes.extend("{part.status}\r\n")
    if part.text is some(text) {
      if @wants_mime { bytes.extend(mime_header) }
      bytes.extend(wire.frame(text))
    }
  }

  connection.send(bytes)
}

pub fn send_goodbye(socket: net.Conn, reason: listener.EndReason) {
  match reason {
    :full => _ = Net.write(socket, "420 server temporarily unavailable\r\n")
    :draining => _ = Net.write(socket, "421 server shutting down at operator request\r\n")
    :idle | :too_long | :stopped(_) | :closed | :aborted => {}
  }
}
