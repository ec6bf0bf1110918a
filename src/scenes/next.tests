// What NEXT offers, and when an open sentence gives way to a review.
import tasks
import server/scenarios { move_clock }
import ./client { enroll, log_in, send }
import ./setups { with_s2_left_open, with_server }

with scenarios

test "a learner is told what allowance the easiest sentence needs" {
  with_server(() => {
    expect send("staff", "ADD fr s1 Le chat noir dort.") == "OK"
    log_in("ann", "ann", enroll("ann"))
    expect send("ann", "NEXT") == "NONE due=0 needs=4"
    expect send("ann", "ALLOW 4\nNEXT") == "OK\nLISTEN s1 words=4 due=0 new=4"
    expect send("ann", "SKIP s1\nNEXT") == "OK\nNONE due=0"
  })
}

test "an allowance that's lowered while a sentence is picked still holds" {
  with_server(() => {
    expect send("staff", "ADD fr s1 Le chat dort.") == "OK"
    token = enroll("ann")
    for device in ["phone", "tablet"] { log_in(device, "ann", token) }
    _ = simulate(
      only: [],
      () => tasks.all(() => send("phone", "NEXT"), () => send("tablet", "ALLOW 2")),
    )
    expect send("phone", "NEXT") == "NONE due=0 needs=3"
  })
}

test "NEXT picks again if staff remove the sentence that it was about to begin" {
  with_server(() => {
    expect send("staff", "ADD fr s1 Oui.\nADD fr s2 Non merci.") == "OK\nOK"
    log_in("ann", "ann", enroll("ann"))
    (_, prompt) = simulate(
      only: [],
      () => tasks.all(() => send("staff", "REMOVE fr s1"), () => send("ann", "NEXT")),
    )
    expect prompt == "LISTEN s1 words=1 due=0 new=1" or prompt == "LISTEN s2 words=2 due=0 new=2"
  })
}

test "an unanswered sentence with no due word gives way to a review, and doesn't rest" {
  with_s2_left_open(_ => {
    move_clock(48h)
    expect send("ann", "STATUS").starts_with("OK words=2 due=2 ")
    expect send("ann", "NEXT") == "LISTEN s1 words=2 due=2 new=0"
    for request in ["ANSWER s2 bonjour marie", "FIX s2 bonjour", "SHOW s2", "SKIP s2"] {
      expect send("ann", request) == "ERR stale"
    }

    expect send("ann", "ANSWER s1 il pleut").ends_with("\nDONE s1 Il pleut.")
    expect send("ann", "NEXT") == "LISTEN s2 words=2 due=0 new=2"
  })
}

test "an unanswered sentence is repeated until a word falls due" {
  with_s2_left_open(_ => {
    move_clock(43h)
    expect send("ann", "NEXT") == "LISTEN s2 words=2 due=0 new=2"
    move_clock(1h)
    expect send("ann", "NEXT") == "LISTEN s1 words=2 due=2 new=0"
  })
}

test "time alone withdraws no sentence" {
  with_s2_left_open(_ => {
    move_clock(48h)
    expect send("ann", "ANSWER s2 bonjour marie").ends_with("\nDONE s2 Bonjour Marie.")
  })
}

test "an answered sentence stays open though a review is waiting" {
  with_s2_left_open(_ => {
    _ = send("ann", "ANSWER s2 bonjour")
    move_clock(48h)
    expect send("ann", "NEXT") == "GAP s2 at=2 words=1 tries=3 Bonjour [___]."
  })
}

test "an unanswered sentence with a due word stays open though another would score higher" {
  with_server(() => {
    expect send("staff", "ADD fr s1 Il pleut.\nADD fr s2 Il neige.") == "OK\nOK"
    log_in("ann", "ann", enroll("ann"))
    _ = send("ann", "NEXT\nANSWER s1 il pleut")
    expect send("ann", "NEXT") == "LISTEN s2 words=2 due=0 new=1"
    move_clock(48h)
    expect send("ann", "NEXT") == "LISTEN s2 words=2 due=1 new=1"
  })
}

test "an unanswered sentence gives way only to a review that's within the allowance" {
  with_s2_left_open(_ => {
    expect send("staff", "ADD fr s3 Il pleut sur toute la ville.") == "OK"
    expect send("staff", "ADD fr s4 Oui.\nREMOVE fr s1") == "OK\nOK"
    move_clock(48h)
    expect send("ann", "NEXT") == "LISTEN s2 words=2 due=0 new=2"
    expect send("ann", "ALLOW 4\nNEXT") == "OK\nLISTEN s3 words=6 due=2 new=4"
  })
}

test "a sentence that one device answers as another asks for a review is graded or withdrawn" {
  with_s2_left_open(token => {
    log_in("tablet", "ann", token)
    move_clock(48h)
    (prompt, feedback) = simulate(
      only: [],
      () => tasks.all(() => send("ann", "NEXT"), () => send("tablet", "ANSWER s2 bonjour")),
    )
    if feedback == "ERR stale" {
      expect prompt == "LISTEN s1 words=2 due=2 new=0"
    } else {
      expect prompt == "GAP s2 at=2 words=1 tries=3 Bonjour [___]."
    }

    expect send("tablet", "NEXT") == prompt
  })
}
