// Parses a command line (RFC 2229, sections 2.2 and 3).
import ./search { Strategy }
import ./words

pub type Command =
  | define(database: Text, word: Text)
  | match_word(database: Text, strategy: Strategy, word: Text)
  | show_databases
  | show_strategies
  | show_info(database: Text)
  | show_server
  | client
  | status
  | help
  | quit
  | option_mime
  | sign_in(token: Text)
  | editing(EditorCommand)

pub type EditorCommand = enter(database: Text) | preview | save | remove(number: Int)

pub table Rejection | status: Str {
  unavailable       | "420 server temporarily unavailable"
  not_saved         | "480 nothing was changed, try again later"
  maybe_saved       | "481 the change may have been saved, look it up before you try again"
  unknown_command   | "500 syntax error, command not recognized"
  bad_parameters    | "501 syntax error, illegal parameters"
  not_implemented   | "502 command not implemented"
  unknown_option    | "503 command parameter not implemented"
  not_an_editor     | "530 access denied, use \"XEDIT token\" first"
  wrong_token       | "531 access denied"
  unknown_database  | "550 invalid database, use \"SHOW DB\" for a list"
  unknown_strategy  | "551 invalid strategy, use \"SHOW STRAT\" for a list"
  no_draft          | "581 there is no entry, use \"XENTRY database\" first"
  stale_preview     | "582 not saved, as a similar entry is new, use \"XPREVIEW\" to see it"
  unknown_entry     | "583 no added entry has that number"
}

pub fn parse(line: [u8]) -> Command fails Rejection {
  text = line.utf8() else fail Rejection.bad_parameters
  (verb, rest) = text.trim().cut_in(blanks)
  name = verb.lower_ascii()
  if name == "client" { return :client }  // The rest is free text, whose quotes needn't match.

  // A bad name is refused after the entry has been read, in case the client has already sent it.
  if name == "xentry" {
    return :editing(:enter(one_parameter(rest else "") catch _ { "" }))
  }

  parameters = split_parameters(rest else "")
  match name {
    "define" => {
      [database, word] = parameters else fail Rejection.bad_parameters
      :define(database, checked_word(word))
    }
    "match" => {
      [database, strategy, word] = parameters else fail Rejection.bad_parameters
      :match_word(database, parse_strategy(strategy), checked_word(word))
    }
    "show" => parse_show(parameters)
    "status" => alone(:status, parameters)
    "help" => alone(:help, parameters)
    "quit" => alone(:quit, parameters)
    "option" => {
      [option] = parameters else fail Rejection.bad_parameters
      if option.lower_ascii() != "mime" { fail Rejection.unknown_option }
      :option_mime
    }
    "xedit" => :sign_in(one_parameter(rest else ""))
    "xpreview" => alone(:editing(:preview), parameters)
    "xsave" => alone(:editing(:save), parameters)
    "xremove" => {
      number = one_parameter(rest else "").to_int() else fail Rejection.bad_parameters
      :editing(:remove(number))
    }
    "auth" | "saslauth" | "saslresp" => fail Rejection.not_implemented
    else => fail Rejection.unknown_command
  }
}

const blanks = ascii_set(" \t")

// RFC 2229 has an apostrophe open a quotation anywhere. Here one that follows an unquoted character
// is a letter, since Quechua writes its ejectives with it.
fn split_parameters(text: Str) -> List<Text> {
  var parameters = List<Text>(), rest = text.trim_start_chars(blanks)
  while not rest.is_empty() {
    var parameter = "", open_quote: Char? = none, follows_letter = false
    while rest.next_char() is some(next) {
      if next == '\\' {
        parameter.push_char(rest.next_char() else fail Rejection.bad_parameters)
        follows_letter = open_quote is none
      } else if open_quote is some(quote) {
        if next == quote { open_quote = none } else { parameter.push_char(next) }
      } else if next is ' ' | '\t' {
        break
      } else if next == '"' or (next == '\'' and not follows_letter) {
        open_quote = next
        follows_letter = false
      } else {
        parameter.push_char(next)
        follows_letter = true
      }
    }

    if open_quote is not none { fail Rejection.bad_parameters }
    parameters.push(parameter)
    rest = rest.trim_start_chars(blanks)
  }

  parameters
}

fn one_parameter(text: Str) -> Text {
  [parameter] = split_parameters(text) else fail Rejection.bad_parameters
  parameter
}

fn checked_word(word: Str) -> Text {
  if not words.is_valid(word) { fail Rejection.bad_parameters }
  word
}

fn parse_strategy(name: Str) -> Strategy {
  if name == "." { return search.default_strategy }
  Strategy.from_name(name.lower_ascii()) else fail Rejection.unknown_strategy
}

fn parse_show(parameters: [Text]) -> Command {
  subject = parameters.first() else fail Rejection.bad_parameters
  match (subject.lower_ascii(), parameters[1..]) {
    ("db" | "databases", []) => :show_databases
    ("strat" | "strategies", []) => :show_strategies
    ("info", [database]) => :show_info(database)
    ("server", []) => :show_server
    else => fail Rejection.bad_parameters
  }
}

fn alone(take command: Command, parameters: [Text]) -> Command {
  if not parameters.is_empty() { fail Rejection.bad_parameters }
  command
}
