import ./wire
import ./words

fn word_in(line: Str) -> Text {
  :define(_, word) = parse(line) else panic("not a DEFINE")
  word
}

test "a word may be quoted or escaped" {
  for word in [`"allin punchaw"`, `'allin punchaw'`, `allin\ punchaw`, `allin" "punchaw`] {
    expect word_in(" define\t*  {word} ") == "allin punchaw"
  }
}

test "an apostrophe inside a word is a letter" {
  for word in [`ch'usaq'a`, `"ch'usaq'a"`, `ch\'usaq\'a`, `'ch\'usaq\'a'`] {
    expect word_in("DEFINE * {word}") == "ch'usaq'a"
  }
}

test "a missing, extra, empty or unfinished word is refused" {
  for rest in ["", "a b", `""`, `"a`, `'a`, `a\`, "a\rb", "a".repeat(201)] {
    expect parse("DEFINE * {rest}") fails :bad_parameters
  }

  expect parse(concat(["DEFINE * ", [0xf1]])) fails :bad_parameters
}

test "space around a command is ignored, unless it's escaped" {
  expect parse("\r STATUS\r \u{c}") == :status
  expect word_in("DEFINE * a\u{c}\t \r") == "a"
  expect word_in(`DEFINE * a\\ `) == `a\`
}

test "CLIENT and XENTRY put up with an unfinished parameter, but only XENTRY with one that isn't UTF-8" {
  for rest in [`"ñ`, `'ñ`, `ñ\`] {
    expect parse("CLIENT {rest}") == :client
    expect parse("XENTRY {rest}") == :editing(:enter(:not_one_parameter))
  }

  for start in ["", "HELLO ", "AUTH ", "CLIENT ", `CLIENT "`] {
    expect parse(concat([start, [0xff]])) fails :bad_parameters
  }

  for start in ["XENTRY ", `XENTRY a "`] {
    expect parse(concat([start, [0xff]])) == :editing(:enter(:not_utf8))
  }
}

test "whatever the server quotes can be sent back to it" (first: Text, second: Text) {
  expect split_parameters("{wire.quote(first)} {wire.quote(second)}") == [first, second]
}

test "any line is parsed or refused" (verb: u8, rest: List<u8>) {
  _ = parse(concat([["DEFINE ", "SHOW ", ""][verb % 3], rest])) catch _ { return }
}

// ## However a client writes a parameter

type Quoting = bare | double | single
data Style { quoting: Quoting, is_escaped: Bool }
type Styles = List<Style> where not it.is_empty()

// Writes a parameter's bytes in each of the styles in turn, and escapes those that have to be.
fn written(parameter: [u8], styles: [Style]) -> List<u8> {
  if parameter.is_empty() { return copy `""`.bytes }
  var out = List<u8>(), quoting = Quoting.bare
  for at, byte in parameter {
    style = styles[at % styles.size]
    follows_letter = at > 0 and quoting is :bare
    if style.quoting != quoting {
      out.extend(mark(quoting))
      if style.quoting is :single and follows_letter { out.extend(`""`) }  // or ' would be a letter
      out.extend(mark(style.quoting))
      quoting = style.quoting
    }

    is_special = match quoting {
      :bare => byte.is_space() or byte == '"' or (byte == '\'' and not follows_letter)
      :double | :single => mark(quoting).has(byte)
    }

    if style.is_escaped or is_special or byte == '\\' { out.push('\\') }
    out.push(byte)
  }

  out.extend(mark(quoting))
  out
}

table mark(quoting: Quoting) -> Str {
  :bare   => ""
  :double => `"`
  :single => "'"
}

type Outcome = parsed(Command) | refused(Rejection)

fn outcome(verb: Str, parameters: [[u8]], styles: [Style]) -> Outcome {
  var line = copy verb.bytes
  for parameter in parameters { line.extend(concat([" ", written(parameter, styles)])) }
  request = parse(line) catch rejection { return :refused(rejection) }
  :parsed(request)
}

// Every command gets exactly the bytes that the client meant, or refuses them if they aren't UTF-8.
fn expect_to_arrive(bytes: [u8], styles: [Style]) {
  outcomes = [
    outcome("DEFINE", [bytes, "a"], styles),
    outcome("MATCH", [bytes, "exact", "a"], styles),
    outcome("SHOW", ["info", bytes], styles),
    outcome("CLIENT", [bytes], styles),
    outcome("XEDIT", [bytes], styles),
    outcome("XENTRY", [bytes], styles),
    outcome("DEFINE", ["*", bytes], styles),
    outcome("MATCH", ["!", "prefix", bytes], styles),
  ]
  illegal = Outcome.refused(:bad_parameters)
  text: Text = bytes.utf8() else {
    // It's refused once its entry has been read.
    later = Outcome.parsed(:editing(:enter(:not_utf8)))
    expect outcomes == [illegal, illegal, illegal, illegal, illegal, later, illegal, illegal]
    return
  }

  is_word = words.is_valid(text)
  expect outcomes == [
    :parsed(:define(text, "a")),
    :parsed(:match_word(text, :exact, "a")),
    :parsed(:show_info(text)),
    :parsed(:client),
    :parsed(:sign_in(text)),
    :parsed(:editing(:enter(:database(text)))),
    if is_word { :parsed(:define("*", text)) } else { illegal },
    if is_word { :parsed(:match_word("!", :prefix, text)) } else { illegal },
  ]
}

test "any text arrives as it was meant, however it's quoted or escaped" (
  text: Text,
  styles: Styles,
) {
  expect_to_arrive(text, styles)
}

// Characters of each size, bytes that aren't characters, and all that's special in a command.
const awkward: [[u8]] = [
  "a",
  "ñ",
  "’",
  "🦙",
  [0xc3],
  [0xb1],
  [0xff],
  " ",
  "\t",
  "\r",
  `\`,
  `"`,
  "'",
]

test "awkward bytes arrive as they were meant, however they're quoted or escaped" (
  picks: List<u8>,
  styles: Styles,
) {
  expect_to_arrive(picks.first_items(4).flat_map(pick => copy awkward[pick % awkward.size]), styles)
}

test "so does each awkward pair, in each pair of styles" {
  styles =
    Quoting.all.flat_map(quoting => [false, true].map(is_escaped => Style { quoting, is_escaped }))
  for first in awkward {
    for second in awkward {
      for odd in styles {
        for even in styles { expect_to_arrive(concat([first, second]), [odd, even]) }
      }
    }
  }
}

test "a keyword or a number may be quoted or escaped too" (styles: Styles) {
  expect outcome("SHOW", ["db"], styles) == :parsed(:show_databases)
  expect outcome("OPTION", ["mime"], styles) == :parsed(:option_mime)
  expect outcome("OPTION", ["ñ"], styles) == :refused(:unknown_option)
  expect outcome("MATCH", ["*", ".", "a"], styles) == :parsed(:match_word("*", :root, "a"))
  expect outcome("MATCH", ["*", "ñ", "a"], styles) == :refused(:unknown_strategy)
  expect outcome("XREMOVE", ["12"], styles) == :parsed(:editing(:remove(12)))
  expect outcome("AUTH", ["ñusta", "00"], styles) == :refused(:not_implemented)
}
