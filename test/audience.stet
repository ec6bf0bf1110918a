// Edits the longest sentence while many learners have it open, and then kills the built server.
// Then it adds sentences while they're still listening, and reuses that one's id.
import exec
import net
import settings
import tasks
import ./client {
  ask, check, longest_sentence, start_server, timed, token, with_client, with_learner,
}

const audience_size = 25_000  // Their rows come to more than a store's usual 64 MiB for a change.
const enrollers = 50

fn main() {
  port = settings.port("PORT") else panic("PORT isn't set")
  first = start_server(port)
  with_client(port, "STAFF {token}", staff => {
    check(ask(edit staff, "ADD hit s {longest_sentence(0)}"), "OK")
    gather_audience(port)
    timed("the edit", () => check(ask(edit staff, "EDIT hit s {longest_sentence(1)}"), "OK"))
  })

  _ = exec.stop(first, :kill, 10s)

  second = start_server(port)
  for number in 0..audience_size by 1_000 {
    with_learner(port, "fan-{number}", "hit", learner => {
      check(ask(edit learner, "ANSWER s {longest_sentence(1)}"), "DONE s {longest_sentence(1)}")
    })
  }

  timed("adding 5,000 sentences", () => add_sentences(port))
  with_client(port, "STAFF {token}", staff => {
    check(ask(edit staff, "REMOVE hit s"), "OK")
    timed("the reused id", () => check(ask(edit staff, "ADD hit s {longest_sentence(2)}"), "OK"))
  })

  for number in 1..audience_size by 1_000 {
    with_learner(port, "fan-{number}", "hit", learner => {
      check(ask(edit learner, "ANSWER s {longest_sentence(2)}"), "ERR stale")
    })
  }

  if exec.stop(second, :term, 10s) is not :exited(0) { panic("the server didn't stop cleanly") }
}

fn add_sentences(port: net.Port) {
  _ = tasks.map_index(enrollers, first => with_client(port, "STAFF {token}", staff => {
    for number in first..5_000 by enrollers {
      check(ask(edit staff, "ADD hit s{number} {longest_sentence(number)}"), "OK")
    }
  }))
}

fn gather_audience(port: net.Port) {
  _ = tasks.map_index(enrollers, first => with_client(port, "STAFF {token}", staff => {
    for number in first..audience_size by enrollers {
      own_token = ask(edit staff, "ENROLL fan-{number}").trim_prefix("OK ")
      with_client(port, "LOGIN fan-{number} {own_token} hit", learner => {
        check(ask(edit learner, "ALLOW 50"), "OK")
        check(ask(edit learner, "NEXT"), "LISTEN s ")
      })
    }
  }))
}
