// Runs the built server at its largest sizes: a full course of the longest sentences, the costliest
// answers, and many learners at once. The runner sets PROGRAM and PORT.
import exec
import net
import settings
import tasks
import time
import server/listener
import ./client {
  ask, check, longest_sentence, start_server, timed, token, with_client, with_learner,
}

const course_size = 50_000
const uploaders = 50
const crowd_size = 40

fn main() {
  port = settings.port("PORT") else panic("PORT isn't set")
  first = start_server(port)
  timed("filling a course", () => fill_course(port))
  timed("the costliest answers", () => answer_largest(port))
  timed("a learner with 50,000 words", () => learn_many_words(port))
  timed("a plan in a full course", () => use_up_plan(port))
  timed("20 learners at once", () => { _ = tasks.map_index(20, i => study(port, "learner-{i}")) })
  timed("one learner on many connections", () => crowd_out(port))
  _ = exec.stop(first, :kill, 10s)

  second = start_server(port)
  with_learner(port, "learner-0", "big", learner => {
    check(ask(edit learner, "STATUS"), "OK words=50 due=0 allowance=50 ")
  })

  with_learner(port, "flo", "big", learner => {
    check(ask(edit learner, "TODAY"), "OK new=52/52 sentences=3/3 ")
  })

  if exec.stop(second, :term, 10s) is not :exited(0) { panic("the server didn't stop cleanly") }
}

fn fill_course(port: net.Port) {
  _ = tasks.map_index(uploaders, first => with_client(port, "STAFF {token}", staff => {
    for number in first..course_size by uploaders {
      check(ask(edit staff, "ADD big s{number} {longest_sentence(number)}"), "OK")
    }
  }))

  with_client(port, "STAFF {token}", staff => {
    check(ask(edit staff, "ADD big extra Un."), "ERR full")
    for number in [2, 1] {
      check(ask(edit staff, "EDIT big s1 {longest_sentence(number)}"), "OK")
    }
  })
}

// Every pair of words is of about the same length, so each is compared letter by letter.
fn answer_largest(port: net.Port) {
  long_word = "a".repeat(1_000)
  with_client(
    port,
    "STAFF {token}",
    staff => check(ask(edit staff, "ADD long s {long_word}"), "OK"),
  )
  with_learner(port, "ann", "long", learner => {
    check(ask(edit learner, "NEXT"), "LISTEN s words=1 ")
    check(ask(edit learner, "ANSWER s {"b".repeat(1_000)} {"c".repeat(1_000)}"), "GAP s at=1 ")
  })

  // This is one word of 1,015 pieces, each of which could be almost any word of the sentence.
  with_client(port, "STAFF {token}", staff => {
    check(ask(edit staff, "ADD dots s b {"a ".repeat(48)}c"), "OK")
  })

  with_learner(port, "ann", "dots", learner => {
    check(ask(edit learner, "NEXT"), "LISTEN s words=50 ")
    check(ask(edit learner, "ANSWER s {"a.".repeat(1_015)}"), "GAP s at=1 words=1 ")
    check(ask(edit learner, "FIX s {"a.".repeat(1_015)}"), "GAP s at=1 words=1 ")
  })

  with_learner(port, "ann", "big", learner => {
    check(ask(edit learner, "NEXT"), "NONE due=0 needs=50")
    check(ask(edit learner, "ALLOW 50"), "OK")
    check(ask(edit learner, "NEXT"), "LISTEN s0 words=50 due=0 new=50")
    attempt = "{"x".repeat(19)} ".repeat(100)
    check(ask(edit learner, "ANSWER s0 {attempt}"), "GAP s0 at=1 words=50 ")
    check(ask(edit learner, "FIX s0 {attempt}"), "ERR long")
    check(ask(edit learner, "SHOW s0"), "COPY s0 at=1 words=50 ")
    check(ask(edit learner, "FIX s0 {longest_sentence(0)}"), "DONE s0 ")
  })
}

// These sentences share no word. Once they're removed, STATUS and WORDS pass over all of theirs.
fn learn_many_words(port: net.Port) {
  with_client(port, "STAFF {token}", staff => {
    check(ask(edit staff, "ADD many last Zut."), "OK")
    with_learner(port, "di", "many", learner => {
      check(ask(edit learner, "ALLOW 50"), "OK")
      check(ask(edit learner, "PLAN 1 1 {start_time()}"), "OK")
      check(ask(edit learner, "NEXT"), "LISTEN last ")
      check(ask(edit learner, "ANSWER last zut"), "DONE last ")
      check(ask(edit learner, "PLAN off"), "OK")
      for number in 0..997 {
        check(ask(edit staff, "ADD many s{number} {longest_sentence(number)}"), "OK")
        check(ask(edit learner, "NEXT"), "LISTEN s{number} ")
        check(ask(edit learner, "ANSWER s{number} {longest_sentence(number)}"), "DONE ")
      }

      check(ask(edit learner, "STATUS"), "OK words=49851 due=0 ")
      check(ask(edit learner, "WORDS"), "MORE")
      check(ask(edit learner, "PLAN 0 1 {start_time()}"), "OK")
      check(ask(edit learner, "NEXT"), "REST due=0 until=")
      check(ask(edit learner, "TODAY"), "OK new=49851/0 sentences=998/1 ")
      for number in 0..997 { check(ask(edit staff, "REMOVE many s{number}"), "OK") }
      check(ask(edit learner, "STATUS"), "OK words=1 due=0 ")
      check(ask(edit learner, "WORDS"), "OK")
    })
  })
}

// A day that starts at this time won't end while the script runs.
fn start_time() -> Text { "{time.time_of_day(Clock.now() + 12h).hour.zero_pad(2)}:00" }

// Flo's first sentence brings 50 words, and the easiest ones after it bring one each.
fn use_up_plan(port: net.Port) {
  with_learner(port, "flo", "big", learner => {
    check(ask(edit learner, "ALLOW 50"), "OK")
    check(ask(edit learner, "PLAN 1000 1000 {start_time()}"), "OK")
    for _ in 0..3 {
      id = ask(edit learner, "NEXT").trim_prefix("LISTEN ").cut(' ').0
      check(ask(edit learner, "ANSWER {id}"), "GAP ")
      check(ask(edit learner, "SKIP {id}"), "OK")
    }

    check(ask(edit learner, "PLAN 52 1000 00:00"), "OK")
    check(ask(edit learner, "NEXT"), "NONE due=0 needs=1 left=0")
    check(ask(edit learner, "PLAN 52 3 00:00"), "OK")
    check(ask(edit learner, "NEXT"), "REST due=0 until=")
  })
}

fn study(port: net.Port, name: Str) {
  with_learner(port, name, "big", learner => {
    check(ask(edit learner, "ALLOW 50"), "OK")
    check(ask(edit learner, "NEXT"), "LISTEN s0 ")
    check(ask(edit learner, "ANSWER s0 {longest_sentence(0)}"), "DONE s0 ")
    check(ask(edit learner, "WORDS"), "OK")
  })
}

// Cy signs in many times, and then sends NEXT on every connection. Bo sends a few just after.
fn crowd_out(port: net.Port) {
  cy_token = with_client(port, "STAFF {token}", staff => ask(edit staff, "ENROLL cy"))
  greeting = "LOGIN cy {cy_token.trim_prefix("OK ")} big"
  with_learner(port, "bo", "big", bo => {
    start = Clock.monotonic() + 1s
    (served_at, crowd_served_at) = tasks.all(
      () => send_next_at(edit bo, start + 100ms, times: 3),
      () => tasks.map_index(crowd_size, _ => {
        with_client(port, greeting, cy => send_next_at(edit cy, start))
      }),
    )
    ahead = crowd_served_at.count(at => at < served_at)
    if ahead > crowd_size / 2 { panic("Bo waited for most of Cy's requests") }
  })
}

// Returns when the last reply came.
fn send_next_at(
  edit learner: listener.Connection,
  at: MonotonicTime,
  times: Int = 1,
) -> MonotonicTime {
  _ = tasks.sleep(max(at - Clock.monotonic(), 0s))
  for _ in 0..times { check(ask(edit learner, "NEXT"), "NONE due=0 needs=50") }
  Clock.monotonic()
}
