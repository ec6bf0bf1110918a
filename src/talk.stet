// Handles one connection. A change gets its reply only once it's safely on disk.
import codec
import cores
import error
import net
import server/auth_throttle
import server/config
import server/listener
import server/rules
import server/slots
import ./access { Pass, Student }
import ./attempts { Attempt }
import ./commands
import ./progress
import ./protocol
import ./rejection { Rejection }
import ./staff
import ./state { database, State }
import ./study/offers

const max_line_size = 2_048
const greeting_timeout = 10s
const max_proposals = 3
const turn_timeout = 30s  // How long a request may wait for the same learner's earlier ones.

pub const options: listener.Options = listener.Options {
  idle_timeout: 15m,
  request_read_timeout: 30s,
  shutdown_timeout: 4s,
  files_per_connection: 0,
}

type Client = staff | learner(Pass)

type ChangeRequest = protocol.LearnerRequest where it is :attempt(_) | :command(_)

pub fn handle_connection(edit connection: listener.Connection, staff_tokens: config.Tokens) {
  connection.idle_timeout = greeting_timeout
  connection.mark_idle()
  greeting = connection.read_line(max_line_size)
  client = sign_in(connection.socket, greeting, staff_tokens) catch reason {
    return connection.send("ERR {reason.name}\n")
  }

  connection.idle_timeout = options.idle_timeout
  connection.send("OK\n")
  loop {
    connection.mark_idle()  // A shutdown doesn't wait for a connection that is between requests.
    line = connection.read_line(max_line_size)
    reply = respond(client, line) catch e {
      match e {
        Rejection(reason) => {
          if reason.ends_connection() { return connection.send("ERR {reason.name}\n") }
          "ERR {reason.name}"
        }
        error.Error(failure) => {
          Log.line("can't save a change: {failure}")
          return connection.send("ERR down\n")
        }
      }
    }

    connection.send("{reply}\n")
  }
}

pub fn send_goodbye(socket: net.Conn, reason: listener.EndReason) {
  match reason {
    :full | :draining => _ = Net.write(socket, "ERR busy\n")
    :too_long => _ = Net.write(socket, "ERR long\n")
    :idle | :stopped(_) | :closed | :aborted => {}
  }
}

fn sign_in(socket: net.Conn, line: [u8], staff_tokens: config.Tokens) -> Client {
  match protocol.parse_greeting(line) {
    :staff(token) => match auth_throttle.verify_token_text(socket, token, staff_tokens) {
      :valid(_) => :staff
      :invalid => fail Rejection.denied
      :try_later => fail Rejection.busy
    }
    :learner(name, token, course) => {
      // A learner's token is always 16 random bytes, so guesses at it need no throttle.
      pass = Pass(name, course, token)
      pass.sign_in(database.state())
      :learner(pass)
    }
  }
}

fn respond(client: Client, line: [u8]) -> Text {
  match client {
    :staff => respond_to_staff(protocol.parse_staff_request(line))
    :learner(pass) => {
      request = protocol.parse_learner_request(line)
      slots.run_when_free(pass.name, () => 1, turn_timeout, () => respond_to_learner(pass, request))
        else fail Rejection.busy
    }
  }
}

fn respond_to_staff(request: protocol.StaffRequest) -> Text {
  match request {
    :add(course, id, sentence) => {
      database.change(
        rules.no_caller(),
        (state, _) => staff.add_sentence(edit state, course, id, sentence),
      )
      "OK"
    }
    :edit_text(course, id, sentence) => {
      database.change(
        rules.no_caller(),
        (state, tx) => staff.edit_sentence(edit state, course, id, sentence, tx.now),
      )
      "OK"
    }
    :remove(course, id) => {
      database.change(
        rules.no_caller(),
        (state, _) => staff.remove_sentence(edit state, course, id),
      )
      "OK"
    }
    :enroll(name) => {
      token = codec.hex(Random.bytes(16))
      database.change(rules.no_caller(), (state, _) => access.enroll(edit state, name, token))
      "OK {token}"
    }
  }
}

fn respond_to_learner(pass: Pass, request: protocol.LearnerRequest) -> Text {
  match request {
    :next => next_prompt(pass)
    :status => read_as(pass, progress.status)
    :today => read_as(pass, progress.day_status)
    :attempt(_) | :command(_) => change_as(pass, request)
  }
}

// A proposal can go out of date if staff change the course while it's made.
fn next_prompt(pass: Pass) -> Text {
  for _ in 0..max_proposals {
    proposal = read_as(pass, offers.propose)
    if proposal is :reply(prompt) { return prompt.line() }  // This needn't wait for other changes.
    reply = change_as(pass, :command(:next(proposal))) catch Rejection(:busy) { continue }
    return reply
  }

  fail Rejection.busy
}

// Reads a snapshot of what's on disk, while other connections carry on.
fn read_as<T: Copy + Owned>(
  pass: Pass,
  query: pure fn(State, Student, Moment) -> T uses nothing,
) -> T {
  (state, now) = (database.state(), Clock.now())
  student = pass.student(state)
  cores.compute(() => query(state, student, now)) else fail Rejection.busy
}

// Runs a learner's command as one change, and waits until its edits are on disk.
fn change_as(pass: Pass, request: ChangeRequest) -> Text {
  // A command runs as it was sent, and no attempt is graded until it's been fitted to its sentence.
  claim before commands.run(_, _, given, _) {
    if request is :command(sent) {
      identical(given, sent)
    } else {
      Attempt.to_command returned given
    }
  }

  database.change(rules.no_caller(), (state, tx) => {
    student = pass.student(state)
    command = match request {
      :attempt(attempt) => attempt.to_command(state, student)
      :command(plain) => plain
      :next | :status | :today => never
    }

    commands.run(edit state, student, command, tx.now).lines()
  })
}
