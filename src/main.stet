// quechua-dict --listen HOST:PORT --lexicon DIR
//
// A DICT server for Quechua word lists. README.md describes the commands. EDITORS has the editors'
// tokens, as `name:token,name:token`.
import cli
import net
import settings
import tasks
import server/config
import server/listener
import ./loading
import ./talk

data Options is cli.Cli {
  listen: net.Address,  // where clients connect (DICT's usual port is 2628)
  lexicon: cli.File,    // the folder with the editors' tables and word lists
}

// The exit code is 2 for a bad option or a mistake in the lexicon, and 1 for any other failure.
fn main() {
  options = cli.read<Options>("quechua-dict")
  setup = talk.Setup {
    lexicon: loading.load(options.lexicon.path()),
    editors: if settings.has("EDITORS") {
      config.tokens_from_env("EDITORS")
    } else {
      config.empty_tokens()
    },
  }

  address = options.listen
  has_listened = listener.serve(
    address.host,
    address.port,
    talk.options,
    port => Console.line("listening on {address.line_with_port(port)}"),
    connection => talk.handle_connection(edit connection, setup),
    talk.send_goodbye,
  )
  if not has_listened { tasks.quit(1) }
}
