// dictation --listen HOST:PORT [--data DIR]
//
// A server for dictation practice. README.md describes its protocol.
import cli
import net
import system
import tasks
import server/config
import server/listener
import server/rules
import server/saved_state
import server/slots
import ./copying
import ./privacy
import ./staff
import ./state { database }
import ./talk

// A learner's changes have no way around `commands.run` and its claims.
claim never uses saved_state.Database.change except [
  talk.change_as,
  talk.respond_to_staff,
  withdraw_texts_under_reused_ids,
]

// A learner's requests wait in line, so that more connections don't get them more of the server.
claim before talk.read_as(_, _) inside slots.run_when_free { true }
claim before talk.change_as(_, _) inside slots.run_when_free { true }

data Options is cli.Cli {
  listen: net.Address,  // where clients connect
  data: cli.File?,      // the folder for sentences and progress (data by default)
}

fn run_listener(address: net.Address, staff_tokens: config.Tokens) {
  has_listened = listener.serve(
    address.host,
    address.port,
    talk.options,
    port => Console.line("listening on {address.line_with_port(port)}"),
    connection => talk.handle_connection(edit connection, staff_tokens),
    talk.send_goodbye,
  )
  if not has_listened { tasks.quit(1) }
}

// ADD does this itself now, so only data from an earlier build has any.
fn withdraw_texts_under_reused_ids() {
  database.change(rules.no_caller(), (state, _) => staff.withdraw_replaced_texts(edit state))
}

fn main() {
  system.private_file_modes()  // so that this machine's other users can't read what it saves
  options = cli.read<Options>("dictation")
  staff_tokens = config.tokens_from_env("STAFF_TOKENS")
  folder: Path = options.data?.path() else "data"

  // An EDIT is one change, with a row for each of however many learners have its sentence open.
  store_options = saved_state.Options { max_change_bytes: system.no_limit }
  with saved_state.Store = database.open_in(folder, store_options) {
    withdraw_texts_under_reused_ids()
    database.upkeep().run(() => run_listener(options.listen, staff_tokens))
  }
}
