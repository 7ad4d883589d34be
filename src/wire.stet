// How DICT frames a text (RFC 2229, section 2.4.3). A line with only a period ends the text, so a
// period that begins any of its own lines is doubled.

// RFC 2229 allows a line 1,024 characters, and tells a server to make room for 6,144 bytes.
pub const max_line_size = 6_144

spec fn stuffed(line: [u8]) -> [u8] {
  if line.starts_with(".") { ['.'] + line } else { line }
}

// What RFC 2229 tells a client to do with each line that it receives.
spec fn unstuffed(line: [u8]) -> [u8] {
  if line.starts_with("..") { line[1..] } else { line }
}

// No line of a text is taken for its end, and each is read back as it was written.
pub proof fn every_line_survives(line: [u8]) {
  claim stuffed(line) != ['.']
  claim unstuffed(stuffed(line)) == line
}

// Frames a text whose lines are separated by LF.
pub fn frame(text: [u8]) -> List<u8> {
  // The peer receives exactly the text's lines, and then the closing period.
  claim result.parts('\n') == text.parts('\n').map(line => sent(line)) + [['.', '\r'], []]
  claim result == framed_text(text)

  lines = text.split('\n').list()
  var framed = List<u8>()
  for at, line in lines {
    invariant framed.parts('\n') == text.parts('\n')[..at].map(each => sent(each)) + [[]]
    invariant framed == text.parts('\n')[..at].flat_map(each => sent(each) + ['\n'])

    spec before = framed
    if line.starts_with(".") { framed.push('.') }
    framed.extend(line)
    framed.extend("\r\n")
    proof one_more_line(before, text.parts('\n')[..at].map(each => sent(each)), sent(line))
  }

  proof one_more_line(framed, text.parts('\n').map(each => sent(each)), ['.', '\r'])
  framed.extend(".\r\n")
  framed
}

// Reads a line of a framed text, other than its closing period.
pub fn unstuff(line: Str) -> Str {
  claim result.bytes == unstuffed(line)

  if line.starts_with("..") { line.trim_prefix(".") } else { line }
}

// Writes a word or a title as one of a reply's parameters.
pub fn quote(text: Str) -> Text { "\"{text.replace("\\", "\\\\").replace("\"", "\\\"")}\"" }

pub spec fn framed_text(text: [u8]) -> [u8] {
  text.parts('\n').flat_map(line => sent(line) + ['\n']) + ".\r\n".bytes
}

// A line as it's sent, up to its LF.
spec fn sent(line: [u8]) -> [u8] { stuffed(line) + ['\r'] }

proof fn one_more_line(framed: [u8], lines: [List<u8>], line: [u8]) {
  require framed.parts('\n') == lines + [[]], not line.has('\n')
  require framed.size == 0 or framed[framed.size - 1] == '\n'
  claim (framed + line + ['\n']).parts('\n') == lines + [line, []]

  if framed.size > 0 {
    head = framed[..framed.size - 1]
    parts_join(head, '\n', [])
  }
}

expect frame("a\n.\n\n..b") == "a\r\n..\r\n\r\n...b\r\n.\r\n"
