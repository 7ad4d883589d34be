// Editor mode, which this server adds to DICT. Its reply codes are in RFC 2229's private x8z range.
import cores
import error
import server/auth_throttle
import server/config
import server/listener
import server/rules
import ./command { EditorCommand, Rejection, Target }
import ./drafts { Draft }
import ./entries { Entry }
import ./entry_parsing
import ./lexicon { Lexicon }
import ./library { Library }
import ./record { Mistake }
import ./reply { Reply }
import ./state { storage }
import ./wire

// One connection's editor mode. Only `sign_in` creates it.
pub type Editor { name: Text, pub readonly draft: Draft? = none }

pub fn sign_in(edit connection: listener.Connection, tokens: config.Tokens, token: Str) -> Editor {
  match auth_throttle.verify_token_text(connection.socket, token, tokens) {
    :valid(name) => {
      // Writing an entry takes time, and losing the connection would lose the draft.
      connection.idle_timeout = 1h
      connection.evict_when_full = :never
      Editor { name }
    }
    :invalid => fail Rejection.wrong_token
    :try_later => fail Rejection.unavailable
  }
}

// What a client that isn't in editor mode is told, at once. No entry is read from such a client.
pub table refusal_for_reader(request: EditorCommand) -> Rejection {
  :enter(:not_utf8) => :bad_parameters
  :stray_period     => :unknown_command
  else              => :not_an_editor
}

pub fn Editor.run(
  edit self,
  edit connection: listener.Connection,
  lexicon: Lexicon,
  request: EditorCommand,
) -> Reply {
  // No reply is still held back when a draft is saved.
  claim before Editor.save {
    listener.Connection.flush returned _ and listener.Connection.send never called
  }

  match request {
    :enter(target) => {
      @draft = none  // If this entry is refused, an XSAVE mustn't save the one before.
      entry = receive_entry(edit connection, lexicon, target) catch Mistake(mistake) {
        return reply.status("580 line {mistake.line}: {mistake.problem}")
      }

      @preview(lexicon, entry)
    }
    :preview => @preview(lexicon, @draft?.entry else fail Rejection.no_draft)
    :save => {
      connection.flush()  // If XSAVE came along with the entry, its preview is still held back.
      @save(lexicon)
    }
    :remove(number) => @remove(number)
    :stray_period => {
      // An entry was sent and not read whole, so the draft is an earlier one, or just a part of it.
      @draft = none
      fail Rejection.unknown_command
    }
  }
}

fn Editor.preview(edit self, lexicon: Lexicon, entry: Entry) -> Reply {
  saved = storage.state()
  (draft, answer) = cores.compute(
    () => drafts.preview(Library { lexicon, added: saved.added }, entry)
  ) else fail Rejection.unavailable
  @draft = draft
  answer
}

// The draft is kept after a failure. If it was saved after all, a second XSAVE finds its preview
// stale, so it isn't saved twice.
fn Editor.save(edit self, lexicon: Lexicon) -> Reply {
  claim before Draft.save(saved, grammar, _) {
    old @draft == saved and identical(grammar, lexicon.grammar)
  }

  draft = @draft else fail Rejection.no_draft
  outcome = storage.change(
    rules.no_caller(),
    (state, _) => draft.save(lexicon.grammar, edit state.added),
  ) catch e {
    fail report(e)
  }

  number = outcome else fail Rejection.stale_preview
  Log.line("{@name} added entry {number}")
  @draft = none
  reply.status("281 saved as entry {number}")
}

fn Editor.remove(self, number: Int) -> Reply {
  was_there = storage.change(rules.no_caller(), (state, _) => state.added.remove(number)) catch e {
    fail report(e)
  }

  if not was_there { fail Rejection.unknown_entry }
  Log.line("{@name} removed entry {number}")
  reply.status("282 removed entry {number}")
}

fn report(failure: error.Error) -> Rejection {
  Log.line("can't save a change: {failure}")
  if failure.had_no_effect() { :not_saved } else { :maybe_saved }
}

// Nothing is refused until the closing period, so that an entry's lines are never run as commands.
fn receive_entry(edit connection: listener.Connection, lexicon: Lexicon, target: Target) -> Entry {
  // Unless the connection has ended, reading stops at a line with only a period.
  claim if not fails listener.EndReason(_) { last receive_line returned some(".") }

  connection.send("380 send the entry, and end with a line that has only a period\r\n")
  if target is :not_utf8 {
    skip_entry(edit connection)
    fail Rejection.bad_parameters
  }

  lines = receive_lines(edit connection)
  :database(name) = target else fail Rejection.unknown_database
  dictionary = lexicon.dictionary(name) else fail Rejection.unknown_database
  found = record.parse(lines.map(line => wire.unstuff(line)), 1)

  // The list's own source isn't a default here, since this entry didn't come from it.
  entry_parsing.parse(
    found,
    lexicon.grammar.suffixes.classes,
    dictionary.name,
    default_source: none,
  )
}

fn receive_lines(edit connection: listener.Connection) -> List<Text> {
  var lines = List<Text>(), size = 0
  loop {
    line = receive_line(edit connection)
    if line == "." { return lines }
    size += (line.map(text => wire.unstuff(text).size) else 0) + 1
    if line is some(text) and size <= record.max_size {
      lines.push(text)
      continue
    }

    skip_entry(edit connection)
    problem = if line is none {
      "the line is too long, or isn't UTF-8"
    } else {
      "the entry has over {record.max_size} bytes"
    }

    fail Mistake { line: lines.size + 1, problem }
  }
}

fn skip_entry(edit connection: listener.Connection) {
  while receive_line(edit connection) != "." {}
}

// Returns none if the line is too long, or isn't UTF-8.
fn receive_line(edit connection: listener.Connection) -> Text? {
  line = connection.read_line(wire.max_line_size) catch :too_long {
    connection.skip_line()
    return none
  }

  line.into_text()
}
