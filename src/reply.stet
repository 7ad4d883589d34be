// What the server says in answer to a command, before it's put on the wire.

// A numbered status line, and for some codes a text that follows it.
pub data Part { status: Text, text: Text? = none }

pub type Reply = List<Part>

pub fn status(line: Str) -> Reply { [Part { status: line }] }

// A text, followed by the line that says that the command is complete.
pub fn with_text(line: Str, text: Str) -> Reply {
  [Part { status: line, text }, Part { status: "250 ok" }]
}
