// Parses a command line (RFC 2229, sections 2.2 and 3).

pub type Command =
  | show_databases
  | show_info(database: Text)
  | show_server
  | client
  | status
  | help
  | quit
  | option_mime

pub table Rejection | status: Str {
  unknown_command   | "500 syntax error, command not recognized"
  bad_parameters    | "501 syntax error, illegal parameters"
  not_implemented   | "502 command not implemented"
  unknown_option    | "503 command parameter not implemented"
  unknown_database  | "550 invalid database, use \"SHOW DB\" for a list"
}

pub fn parse(line: [u8]) -> Command fails Rejection {
  text = line.utf8() else fail Rejection.bad_parameters
  (verb, rest) = text.trim().cut_in(blanks)
  parameters = (rest else "").words().list()
  match verb.lower_ascii() {
    "show" => parse_show(parameters)
    "client" => :client
    "status" => alone(:status, parameters)
    "help" => alone(:help, parameters)
    "quit" => alone(:quit, parameters)
    "option" => {
      [option] = parameters else fail Rejection.bad_parameters
      if option.lower_ascii() != "mime" { fail Rejection.unknown_option }
      :option_mime
    }
    "auth" | "saslauth" | "saslresp" => fail Rejection.not_implemented
    else => fail Rejection.unknown_command
  }
}

const blanks = ascii_set(" \t")

fn parse_show(parameters: [Str]) -> Command {
  subject = parameters.first() else fail Rejection.bad_parameters
  match (subject.lower_ascii(), parameters[1..]) {
    ("db" | "databases", []) => :show_databases
    ("info", [database]) => :show_info(database)
    ("server", []) => :show_server
    else => fail Rejection.bad_parameters
  }
}

fn alone(take command: Command, parameters: [Str]) -> Command {
  if not parameters.is_empty() { fail Rejection.bad_parameters }
  command
}
