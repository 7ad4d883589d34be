// quechua-dict --listen HOST:PORT --lexicon DIR
//
// A DICT server for Quechua word lists. README.md describes the commands.
import cli
import net
import tasks
import server/listener
import ./loading
import ./talk

data Options is cli.Cli {
  listen: net.Address,  // where clients connect (DICT's usual port is 2628)
  lexicon: cli.File,    // the folder with the editors' tables and word lists
}

// The exit code is 2 for a bad option or a mistake in the lexicon, and 1 for any other failure.
fn main() {
  options = cli.read<Options>("quechua-dict")
  lexicon = loading.load(options.lexicon.path())
  address = options.listen
  has_listened = listener.serve(
    address.host,
    address.port,
    talk.options,
    port => Console.line("listening on {address.line_with_port(port)}"),
    connection => talk.handle_connection(edit connection, lexicon),
    talk.send_goodbye,
  )
  if not has_listened { tasks.quit(1) }
}
