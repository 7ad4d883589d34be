// These tests run the real main on a simulated network and clock.
import server/scenarios { checkpoint, send_sigterm, write_bytes }

with scenarios

fn with_server(scenario: fn()) {
  scenarios.run(main, settings: ["--listen", "127.0.0.1:8090"], scenario)
}

// Sends lines on the named connection, which stays open, and returns the replies without the
// greeting. Both are written with LF here, and with CR LF on the wire.
fn send(connection: Str, lines: Str) -> Text {
  request = "{lines}\n".replace("\n", "\r\n")
  received = write_bytes(connection, request, 10s).bytes().utf8_lossy()
  expect received.count("\n") == received.count("\r\n")
  received.lines().filter(line => not line.starts_with("220 ")).join("\n")
}

test "the server greets a client, and closes the connection after QUIT" {
  with_server(() => {
    greeting = write_bytes("reader", "", 1s).bytes()
    expect greeting.starts_with("220 Quechua dictionary server <mime> <")
    expect greeting.ends_with("@quechua-dict>\r\n")

    farewell = write_bytes("reader", "client Ana's program\r\nQuit\r\nSTATUS\r\n", 1s)
    expect farewell.bytes() == "250 ok\r\n221 bye\r\n"
    expect farewell.is_closed()
  })
}

test "a bad command gets its code, and the connection carries on" {
  with_server(() => {
    expect send("reader", "HELLO") == "500 syntax error, command not recognized"
    expect send("reader", "") == "500 syntax error, command not recognized"
    expect send("reader", "QUIT now") == "501 syntax error, illegal parameters"
    expect send("reader", "AUTH ana 00") == "502 command not implemented"
    expect send("reader", "OPTION COLOR") == "503 command parameter not implemented"
    expect send("reader", "{"a".repeat(7_000)}\nSTATUS") == "500 line too long\n210 up"
  })
}

test "OPTION MIME puts a header before each text, for that client alone" {
  with_server(() => {
    expect send("reader", "OPTION MIME") == "250 ok - using MIME headers"
    expect send("reader", "HELP").starts_with("""
      113 help text follows
      Content-Type: text/plain; charset=utf-8
      Content-Transfer-Encoding: 8bit


      """)

    plain = send("other", "HELP")
    expect plain.ends_with("close the connection\n.\n250 ok") and not plain.contains("Content-Type")
  })
}

test "a shutdown tells an idle client, and doesn't wait for it" {
  with_server(() => {
    expect send("reader", "STATUS") == "210 up"
    since = checkpoint()
    send_sigterm()
    expect since.exit_codes() == [0]
    expect checkpoint().at - since.at < 1000
    expect write_bytes("reader", "", 1s).bytes().starts_with("421 ")
  })
}
