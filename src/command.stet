// Parses a command line (RFC 2229, sections 2.2 and 3).
import ./meaning_search
import ./search { Strategy }
import ./words

pub type Command =
  | define(database: Text, word: Text)
  | match_word(database: Text, strategy: Strategy, word: Text)
  | match_meaning(database: Text, strategy: meaning_search.Strategy, word: Text)
  | find(database: Text, strategy: meaning_search.Strategy, word: Text)
  | show_databases
  | show_strategies
  | show_info(database: Text)
  | show_server
  | client
  | status
  | help
  | quit
  | option_mime
  | sign_in(token: Text)
  | editing(EditorCommand)

pub type EditorCommand =
  | enter(Target)
  | preview
  | save
  | remove(number: Int)
  | stray_period  // An entry's closing period, where a command was expected.

// What follows XENTRY. A bad one isn't refused here, since an editor's entry may already be on its
// way behind it, and has to be read first.
pub type Target = database(Text) | not_one_parameter | not_utf8

pub table Rejection | status: Str {
  unavailable       | "420 server temporarily unavailable"
  not_saved         | "480 nothing was changed, try again later"
  maybe_saved       | "481 the change may have been saved, look it up before you try again"
  unknown_command   | "500 syntax error, command not recognized"
  bad_parameters    | "501 syntax error, illegal parameters"
  not_implemented   | "502 command not implemented"
  unknown_option    | "503 command parameter not implemented"
  not_an_editor     | "530 access denied, use \"XEDIT token\" first"
  wrong_token       | "531 access denied"
  unknown_database  | "550 invalid database, use \"SHOW DB\" for a list"
  unknown_strategy  | "551 invalid strategy, use \"SHOW STRAT\" for a list"
  no_draft          | "581 there is no entry, use \"XENTRY database\" first"
  stale_preview     | "582 not saved, as a similar entry is new, use \"XPREVIEW\" to see it"
  unknown_entry     | "583 no added entry has that number"
}

pub fn parse(line: [u8]) -> Command fails Rejection {
  if line == "." { return :editing(:stray_period) }
  start = line.trim_start()
  verb = start.trim_end().cut_in(blanks).0.utf8() else fail Rejection.bad_parameters
  name = verb.lower_ascii()
  rest = start[verb.size..]
  if name == "xentry" { return :editing(:enter(parse_target(rest))) }

  given = split_parameters(rest)
  if name == "client" { return :client }  // The rest is free text, whose quotes needn't match.
  parameters = given else fail Rejection.bad_parameters
  match name {
    "define" => {
      [database, word] = parameters else fail Rejection.bad_parameters
      :define(database, checked_word(word))
    }
    "match" => {
      [database, strategy, word] = parameters else fail Rejection.bad_parameters
      if meaning_strategy(strategy) is some(by_meaning) {
        :match_meaning(database, by_meaning, checked_word(word))
      } else {
        :match_word(database, parse_strategy(strategy), checked_word(word))
      }
    }
    "xfind" => {
      [database, strategy, word] = parameters else fail Rejection.bad_parameters
      by_meaning = meaning_strategy(strategy) else fail Rejection.unknown_strategy
      :find(database, by_meaning, checked_word(word))
    }
    "show" => parse_show(parameters)
    "status" => alone(:status, parameters)
    "help" => alone(:help, parameters)
    "quit" => alone(:quit, parameters)
    "option" => {
      [option] = parameters else fail Rejection.bad_parameters
      if option.lower_ascii() != "mime" { fail Rejection.unknown_option }
      :option_mime
    }
    "xedit" => :sign_in(one_parameter(parameters))
    "xpreview" => alone(:editing(:preview), parameters)
    "xsave" => alone(:editing(:save), parameters)
    "xremove" => {
      number = one_parameter(parameters).to_int() else fail Rejection.bad_parameters
      :editing(:remove(number))
    }
    "auth" | "saslauth" | "saslresp" => fail Rejection.not_implemented
    else => fail Rejection.unknown_command
  }
}

fn parse_target(rest: [u8]) -> Target {
  given = split_parameters(rest) catch _ { return :not_utf8 }
  if given is some([database]) { :database(database) } else { :not_one_parameter }
}

const blanks = ascii_set(" \t")

// Returns none if the last parameter ends inside a quotation or an escape, and fails if any isn't
// UTF-8. A client may escape each byte of a character, so a parameter is only text once it's whole.
//
// RFC 2229 has an apostrophe open a quotation anywhere. Here one that follows an unquoted character
// is a letter, since Quechua writes its ejectives with it.
fn split_parameters(bytes: [u8]) -> List<Text>? {
  end = bytes.trim_end().size  // Only an escape reads past this, for a space that belongs to it.
  var parameters = List<Text>(), at = bytes.skip(0, blanks)
  while at < end {
    var parameter = List<u8>(), open_quote: u8? = none, is_escaped = false, follows_letter = false
    while at < end or (is_escaped and at < bytes.size) {
      next = bytes[at]
      at += 1
      if is_escaped {
        parameter.push(next)
        is_escaped = false
        follows_letter = open_quote is none
      } else if next == '\\' {
        is_escaped = true
      } else if open_quote is some(quote) {
        if next == quote { open_quote = none } else { parameter.push(next) }
      } else if blanks.has(next) {
        break
      } else if next == '"' or (next == '\'' and not follows_letter) {
        open_quote = next
        follows_letter = false
      } else {
        parameter.push(next)
        follows_letter = true
      }
    }

    parameters.push(parameter.into_text() else fail Rejection.bad_parameters)
    if is_escaped or open_quote is not none { return none }
    at = bytes.skip(at, blanks)
  }

  parameters
}

fn one_parameter(parameters: [Text]) -> Text {
  [parameter] = parameters else fail Rejection.bad_parameters
  parameter
}

fn checked_word(word: Str) -> Text {
  if not words.is_valid(word) { fail Rejection.bad_parameters }
  word
}

fn parse_strategy(name: Str) -> Strategy {
  if name == "." { return search.default_strategy }
  Strategy.from_name(name.lower_ascii()) else fail Rejection.unknown_strategy
}

fn meaning_strategy(name: Str) -> meaning_search.Strategy? {
  meaning_search.Strategy.from_name(name.lower_ascii())
}

fn parse_show(parameters: [Text]) -> Command {
  subject = parameters.first() else fail Rejection.bad_parameters
  match (subject.lower_ascii(), parameters[1..]) {
    ("db" | "databases", []) => :show_databases
    ("strat" | "strategies", []) => :show_strategies
    ("info", [database]) => :show_info(database)
    ("server", []) => :show_server
    else => fail Rejection.bad_parameters
  }
}

fn alone(take command: Command, parameters: [Text]) -> Command {
  if not parameters.is_empty() { fail Rejection.bad_parameters }
  command
}
