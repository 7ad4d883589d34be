// Handles one connection: reads each command, and sends its reply.
import codec
import cores
import net
import tasks
import server/auth_throttle
import server/config
import server/listener
import server/saved_state
import ./command { Command, Rejection }
import ./drafts { Draft }
import ./editing { Editor }
import ./lexicon { Lexicon }
import ./library { Library }
import ./meaning_queries
import ./reply { Part, Reply }
import ./show_queries
import ./state { storage }
import ./wire
import ./word_queries

const mime_header =
  "Content-Type: text/plain; charset=utf-8\r\n" + "Content-Transfer-Encoding: 8bit\r\n\r\n"

const help: Str = embed "help.txt"

pub const options: listener.Options = listener.Options {
  idle_timeout: 10m,
  evict_when_full: :any_idle,
  shutdown_timeout: 4s,
}

// What every connection is given.
pub data Setup { lexicon: Lexicon, editors: config.Tokens }

type Session { editor: Editor? = none, wants_mime: Bool = false, is_over: Bool = false }

pub fn handle_connection(edit connection: listener.Connection, setup: Setup) {
  // Nothing is changed for a client until it has given an editor's token.
  claim before saved_state.Database.change { auth_throttle.verify_token_text returned :valid(_) }

  // A draft is only saved after the reply that came with it from `preview` has been sent.
  claim before Editor.save(editor, _) {
    if editor.draft is some(draft) { was_previewed(draft) }
  }

  message_id = "<{codec.hex(Random.bytes(8))}@quechua-dict>"
  connection.send("220 Quechua dictionary server <mime.xedit> {message_id}\r\n")
  var session = Session {}
  while not session.is_over {
    invariant if session.editor?.draft is some(draft) { was_previewed(draft) }

    connection.mark_idle()  // A shutdown doesn't wait for a connection that is between requests.
    line = connection.read_line(wire.max_line_size) catch :too_long {
      connection.skip_line()
      connection.send("500 line too long\r\n")
      continue
    }

    answer = session.run(edit connection, setup, command.parse(line)) catch Rejection(rejection) {
      if rejection is :wrong_token | :unavailable { session.is_over = true }
      reply.status(rejection.status)
    }

    session.send(edit connection, answer)
  }
}

spec fn was_previewed(draft: Draft) -> Bool {
  any drafts.preview(_, _) returned made {
    made.0 == draft and any Session.send(_, _, answer) returned _ { answer == made.1 }
  }
}

fn Session.run(
  edit self,
  edit connection: listener.Connection,
  setup: Setup,
  request: Command,
) -> Reply {
  lexicon = setup.lexicon
  match request {
    :define(name, word) => look_up(lexicon, library => word_queries.define(library, name, word))
    :match_word(name, strategy, word) =>
      look_up(lexicon, library => word_queries.match_word(library, name, strategy, word))
    :match_meaning(name, strategy, word) =>
      look_up(lexicon, library => meaning_queries.match_meaning(library, name, strategy, word))
    :find(name, strategy, word) =>
      look_up(lexicon, library => meaning_queries.find_entries(library, name, strategy, word))
    :show_strategies => show_queries.show_strategies()
    :show_databases => show_queries.show_databases(lexicon)
    :show_info(name) => show_queries.show_info(lexicon, name)
    :show_server => show_queries.show_server()
    :client => reply.status("250 ok")
    :status => reply.status("210 up")
    :help => reply.with_text("113 help text follows", help.trim_end())
    :option_mime => {
      @wants_mime = true
      reply.status("250 ok - using MIME headers")
    }
    :sign_in(token) => {
      @editor = editing.sign_in(edit connection, setup.editors, token)
      reply.status("230 editor mode")
    }
    :editing(edit_request) => {
      edit editor = @editor else fail editing.refusal_for_reader(edit_request)
      editor.run(edit connection, lexicon, edit_request)
    }
    :quit => {
      @is_over = true
      reply.status("221 bye")
    }
  }
}

// Runs a query on the entries that are saved now. Other clients are served during a long one.
fn look_up(lexicon: Lexicon, query: pure fn(Library) -> Reply fails Rejection) -> Reply {
  saved = storage.state()
  cores.compute(() => query(Library { lexicon, added: saved.added }))
    else fail Rejection.unavailable
}

fn Session.send(self, edit connection: listener.Connection, answer: Reply) {
  // The whole reply is sent, with each of its texts framed, and nothing else is.
  claim if succeeds { listener.Connection.send.calls.size == 1 }
  claim before listener.Connection.send(_, sent) {
    sent == answer.flat_map(part => on_the_wire(part, @wants_mime))
  }

  connection.reserve_memory(2 * answer.sum(part => part.status.size + (part.text?.size else 0)))
  var bytes = List<u8>()
  for part in answer {
    bytes.extend("{part.status}\r\n")
    if part.text is some(text) {
      if @wants_mime { bytes.extend(mime_header) }
      bytes.extend(wire.frame(text))
    }
  }

  connection.send(bytes)
}

spec fn on_the_wire(part: Part, wants_mime: Bool) -> [u8] {
  status = part.status.bytes + "\r\n".bytes
  text = part.text else return status
  status + (if wants_mime { mime_header.bytes } else { [] }) + wire.framed_text(text)
}

pub fn send_goodbye(socket: net.Conn, reason: listener.EndReason) {
  match reason {
    :full => _ = Net.write(socket, "420 server temporarily unavailable\r\n")
    :draining => _ = Net.write(socket, "421 server shutting down at operator request\r\n")
    :idle | :too_long | :stopped(_) | :closed | :aborted => {}
  }
}
