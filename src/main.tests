// A scene is a test that runs the real main on a simulated disk, network and clock. This file
// starts the server for one. The scenes themselves are in scenes/, apart from those about main's
// own work.
import server/scenarios { checkpoint, send_sigterm, start, write_bytes }
import ./scenes/client { send }

with scenarios

// ## The editors' files

pub const spellings: Str = embed "../sample/spellings.txt"
pub const suffixes: Str = embed "../sample/suffixes.txt"
const ancash: Str = embed "../sample/lists/ancash.txt"
const ayacucho: Str = embed "../sample/lists/ayacucho.txt"
pub const cusco: Str = embed "../sample/lists/cusco.txt"

// A lexicon's files, by their names within its folder.
pub data Folder { files: Map<Text, List<u8>> = Map() }

pub fn sample() -> Folder {
  Folder {}
    .with_file("spellings.txt", spellings)
    .with_file("suffixes.txt", suffixes)
    .with_file("lists/cusco.txt", cusco)
    .with_file("lists/ancash.txt", ancash)
    .with_file("lists/ayacucho.txt", ayacucho)
}

// The sample, with more rows in its tables.
pub fn sample_with_rows(swap_rows: Str = "", suffix_rows: Str = "") -> Folder {
  sample()
    .with_file("spellings.txt", spellings + swap_rows)
    .with_file("suffixes.txt", suffixes + suffix_rows)
}

// Adds a file, or replaces one.
pub fn Folder.with_file(take self, name: Str, contents: [u8]) -> Folder {
  @files[name] = contents
  self
}

// Leaves out each file whose name begins with `start`.
pub fn Folder.without(take self, start: Str) -> Folder {
  @files.retain((name, _) => not name.starts_with(start))
  self
}

// ## Running the server

pub const token = "0123456789abcdef"

pub const arguments: List<Text> = [
  "--listen",
  "127.0.0.1:8090",
  "--lexicon",
  "sample",
  "EDITORS=ana:{token},beto:{token}-2",
]

// Runs a scene in which the server has started on these files.
pub fn Folder.serve(self, scene: fn()) { @run(autostart: true, arguments, scene) }

// Runs a scene in which the files are on the disk, and the scene starts the server itself.
pub fn Folder.install(self, scene: fn()) { @run(autostart: false, [], scene) }

fn Folder.run(self, autostart: Bool, settings: [Text], scene: fn()) {
  files = @files.map((name, contents) => ("sample/{name}", copy contents))
  scenarios.run(
    main,
    autostart: autostart,
    settings: settings.map(each => each[..]),
    files: files.map(file => (file.0[..], file.1[..])),
    scene,
  )
}

pub fn with_server(scene: fn()) { sample().serve(scene) }

// Expects these files to stop the server from starting, and its log to have each of the texts.
pub fn Folder.expect_refusal(self, logged: [Str]) {
  @install(() => {
    since = checkpoint()
    start(arguments)
    expect since.exit_codes() == [2]
    for text in logged { expect since.was_logged(text) }
  })
}

// ## Settings and signals

test "a shutdown tells an idle client, and doesn't wait for it" {
  with_server(() => {
    expect send("reader", "STATUS") == "210 up"
    since = checkpoint()
    send_sigterm()
    expect since.exit_codes() == [0]
    expect checkpoint().at - since.at < 1000
    expect write_bytes("reader", "", 1s).bytes().starts_with("421 ")
  })
}

test "with no editors set, nobody can edit" {
  sample().install(() => {
    start(arguments.filter(argument => not argument.starts_with("EDITORS=")))
    expect send("ana", "XEDIT {token}") == "531 access denied"
  })
}
