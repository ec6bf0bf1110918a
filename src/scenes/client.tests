// The steps that scenes share. A *scene* runs the real main on a simulated network, disk and clock.
import time
import server/scenarios { move_clock, power_loss, start, write_bytes }

pub const staff_token = "0123456789abcdef0123456789abcdef"

// Sends a request on the named connection, which stays open. Returns the reply, which is empty if
// there wasn't one.
pub fn send(connection: Str, request: Str) -> Text {
  write_bytes(connection, "{request}\n", 10s).bytes().utf8_lossy().trim_end()
}

// Sends lines, and returns the reply, after which the server must have closed the connection.
pub fn send_last(connection: Str, requests: Str) -> Text {
  reply = write_bytes(connection, "{requests}\n", 10s)
  expect reply.is_closed()
  reply.bytes().utf8_lossy().trim_end()
}

// Returns the learner's token.
pub fn enroll(name: Str) -> Text {
  send("staff", "ENROLL {name}").strip_prefix("OK ") else panic("the learner wasn't enrolled")
}

pub fn log_in(connection: Str, name: Str, token: Str, course: Str = "fr") {
  expect send(connection, "LOGIN {name} {token} {course}") == "OK"
}

// Ann is given this sentence, and gets it right.
pub fn study(id: Str, text: Str) {
  expect send("ann", "NEXT").starts_with("LISTEN {id} ")
  expect send("ann", "ANSWER {id} {text}").contains("\nDONE {id} ")
}

// Sends WORDS, and returns each word with its level.
pub fn levels(connection: Str) -> Text {
  cards = send(connection, "WORDS").lines().filter_map(line => {
    ["CARD", word, level, _] = line.words().list() else return none
    "{word}:{level.trim_prefix("level=")}"
  })

  cards.join(" ")
}

// Sends STATUS. Returns its counts, and how many hours away the next review is, to the nearest.
pub fn status_of(connection: Str) -> Text {
  (counts, date) = send(connection, "STATUS").replace(" allowance=50", "").cut_text(" next=")
  next = time.parse(date else return counts) else panic("that isn't a date")
  "{counts} next={(next - Clock.now() + 30m).ms().floor_div(1h.ms())}h"
}

// Sets the server's clock to a time in March 2027, such as "02T03:00:00".
pub fn go_to(day_and_time: Str) {
  target = time.parse("2027-03-{day_and_time}Z") else panic("that isn't a date")
  move_clock(target - Clock.now())
}

// This ends every connection, and loses whatever wasn't synced.
pub fn restart_after_power_loss() {
  power_loss()
  start([])
}
