// quechua-dict --listen HOST:PORT --lexicon DIR [--data DIR]
//
// A DICT server for Quechua word lists. README.md describes the commands. EDITORS has the editors'
// tokens, as `name:token,name:token`.
import cli
import net
import settings
import system
import tasks
import server/config
import server/listener
import server/saved_state
import ./drafts
import ./editing
import ./loading
import ./shelf
import ./state { storage }
import ./talk

// There's no way round the claims on a connection: only it makes a change, and only a previewed
// draft adds an entry that isn't in a file.
claim never uses saved_state.Database.change except [talk.handle_connection]
claim never uses drafts.Draft.save except [editing.Editor.save]
claim never uses shelf.Shelf.add except [drafts.Draft.save]

data Options is cli.Cli {
  listen: net.Address,  // where clients connect (DICT's usual port is 2628)
  lexicon: cli.File,    // the folder with the editors' tables and word lists
  data: cli.File?,      // the folder in which added entries are saved (data by default)
}

// The exit code is 2 for a bad option or a mistake in the lexicon, 3 if the data is in use, 4 if
// it's damaged, and 1 for any other failure.
fn main() {
  system.private_file_modes()  // so that this machine's other users can't read what it saves
  options = cli.read<Options>("quechua-dict")
  setup = talk.Setup {
    lexicon: loading.load(options.lexicon.path()),
    editors: if settings.has("EDITORS") {
      config.tokens_from_env("EDITORS")
    } else {
      config.empty_tokens()
    },
  }

  data: Path = options.data?.path() else "data"
  with saved_state.Store = storage.open_in(data, saved_state.Options {}) {
    loading.warn_of_stranded_entries(setup.lexicon, storage.state().added)
    storage.upkeep().run(() => serve(options.listen, setup))
  }
}

fn serve(address: net.Address, setup: talk.Setup) {
  has_listened = listener.serve(
    address.host,
    address.port,
    talk.options,
    port => Console.line("listening on {address.line_with_port(port)}"),
    connection => talk.handle_connection(edit connection, setup),
    talk.send_goodbye,
  )
  if not has_listened { tasks.quit(1) }
}
