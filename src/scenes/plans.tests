// PLAN and TODAY, and how a day's limits bear on NEXT and ANSWER.
import tasks
import server/scenarios { move_clock }
import ./client { enroll, go_to, log_in, restart_after_power_loss, send, study }
import ./setups { three_sentences, with_ann_listening_to, with_ann_new_to, with_server }

with scenarios

test "PLAN takes only its two forms, and is for one learner in one course" {
  with_ann_new_to(three_sentences, token => {
    expect send("ann", "PLAN off") == "OK"
    expect send("ann", "PLAN 1000 1 00:00\nPLAN 0 1000 23:59") == "OK\nOK"
    for limits in ["", "5 5", "5 0 03:00", "1001 5 03:00", "5 1001 03:00", "-1 5 03:00", "off 5"] {
      expect send("ann", "PLAN {limits}".trim()) == "ERR bad"
    }

    for starts in ["24:00", "3:00", "03:0", "03:60", "+3:00", "0300", "03:00:00", "03:00 x"] {
      expect send("ann", "PLAN 5 5 {starts}") == "ERR bad"
    }

    expect send("ann", "NEXT") == "NONE due=0 needs=2 left=0"
    expect send("staff", "ADD en s1 Yes.") == "OK"
    log_in("english", "ann", token, "en")
    log_in("bo", "bo", enroll("bo"))
    for other in ["english", "bo"] {
      expect send(other, "TODAY") == "OK new=0 sentences=0"
      expect send(other, "NEXT\nANSWER s1").contains("\nGAP s1 ")
    }

    expect send("ann", "TODAY") == "OK new=0/0 sentences=0/1000 starts=23:59"
  })
}

test "a day counts each accepted answer and its new words, and nothing else, until midnight" {
  with_ann_new_to(three_sentences, _ => {
    expect send("ann", "TODAY x") == "ERR bad"
    expect send("ann", "ANSWER s1 il dort") == "ERR stale"
    _ = send("ann", "NEXT")
    expect send("ann", "TODAY") == "OK new=0 sentences=0"

    _ = send("ann", "ANSWER s1\nANSWER s1 il dort\nFIX s1 il\nSHOW s1\nSKIP s1\nWORDS")
    expect send("ann", "TODAY") == "OK new=2 sentences=1 until=2027-03-02T00:00:00.000Z"
    study("s2", "il mange bien")
    expect send("ann", "TODAY") == "OK new=4 sentences=2 until=2027-03-02T00:00:00.000Z"

    _ = send("ann", "NEXT")
    go_to("02T00:00:00")
    expect send("ann", "TODAY") == "OK new=0 sentences=0"
    _ = send("ann", "ANSWER s3 le chat noir dort")
    expect send("ann", "TODAY") == "OK new=3 sentences=1 until=2027-03-03T00:00:00.000Z"
  })
}

test "a sentence counts on the day when it's answered, and a skipped one doesn't count" {
  with_ann_new_to(three_sentences, _ => {
    _ = send("ann", "PLAN 10 1 10:00\nNEXT\nSKIP s1")
    expect send("ann", "TODAY") == "OK new=0/10 sentences=0/1 starts=10:00"
    expect send("ann", "NEXT") == "LISTEN s2 words=3 due=0 new=3"
    go_to("02T10:00:00")
    _ = send("ann", "ANSWER s2 il mange bien")
    expect send("ann", "TODAY")
      == "OK new=3/10 sentences=1/1 starts=10:00 until=2027-03-03T10:00:00.000Z"
  })
}

test "a plan's new words run out, even across a restart, until the next day starts" {
  with_ann_new_to(three_sentences, token => {
    unused = "OK new=0/5 sentences=0/20 starts=03:00"
    expect send("ann", "PLAN 5 20 03:00\nTODAY") == "OK\n{unused}"
    study("s1", "il dort")
    study("s2", "il mange bien")
    used = "NONE due=0 needs=3 left=1\n"
      + "OK new=4/5 sentences=2/20 starts=03:00 until=2027-03-02T03:00:00.000Z"
    expect send("ann", "NEXT\nTODAY") == used

    restart_after_power_loss()
    log_in("after", "ann", token)
    expect send("after", "NEXT\nTODAY") == used
    go_to("02T02:59:59")
    expect send("after", "NEXT\nTODAY") == used
    go_to("02T03:00:00")
    expect send("after", "TODAY\nNEXT") == "{unused}\nLISTEN s3 words=4 due=0 new=3"
  })
}

test "the day's last sentence can be finished, and then every device rests" {
  with_ann_new_to(three_sentences, token => {
    gap = "GAP s1 at=2 words=1 tries=3 Il [___]."
    expect send("ann", "PLAN 10 1 03:00\nNEXT\nANSWER s1 il").ends_with("\n{gap}")
    expect send("ann", "NEXT") == gap
    expect send("ann", "PLAN 0 1 03:00\nNEXT\nPLAN 10 1 03:00") == "OK\n{gap}\nOK"
    expect send("ann", "FIX s1 dort").ends_with("\nDONE s1 Il dort.")

    rest = "REST due=0 until=2027-03-02T03:00:00.000Z"
    log_in("tablet", "ann", token)
    for device in ["ann", "tablet"] { expect send(device, "NEXT") == rest }
    expect send("ann", "PLAN 10 1 10:30") == "OK"
    go_to("01T11:00:00")
    expect send("ann", "NEXT") == rest

    expect send("ann", "PLAN off\nTODAY")
      == "OK\nOK new=2 sentences=1 until=2027-03-02T03:00:00.000Z"
    expect send("ann", "NEXT") == "LISTEN s2 words=3 due=0 new=2"
  })
}

test "a plan withdraws the unanswered sentence if it leaves too few new words" {
  with_ann_new_to(three_sentences, _ => {
    study("s1", "il dort")
    expect send("ann", "NEXT") == "LISTEN s2 words=3 due=0 new=2"
    expect send("ann", "PLAN 4 2 03:00\nNEXT") == "OK\nLISTEN s2 words=3 due=0 new=2"
    expect send("ann", "PLAN 3 2 03:00\nANSWER s2 il mange bien") == "OK\nERR stale"
    expect send("ann", "NEXT") == "NONE due=0 needs=2 left=1"
    expect send("ann", "PLAN 1 2 03:00\nNEXT") == "OK\nNONE due=0 needs=2 left=0"
    expect send("ann", "TODAY")
      == "OK new=2/1 sentences=1/2 starts=03:00 until=2027-03-02T00:00:00.000Z"
  })
}

test "a sentence stays open if a plan has room for it, and otherwise doesn't come back or rest" {
  with_ann_new_to(three_sentences, _ => {
    study("s1", "il dort")
    _ = send("ann", "NEXT")
    (limits, reply) = each(("4 2", "OK"), ("3 2", "ERR stale"), ("4 1", "ERR stale"))
    expect send("ann", "PLAN {limits} 03:00\nPLAN off\nSKIP s2") == "OK\nOK\n{reply}"
    expect send("ann", "NEXT").starts_with(if reply == "OK" { "LISTEN s3 " } else { "LISTEN s2 " })
  })
}

test "a plan with no new words still gives reviews, as far as its sentences go" {
  with_ann_new_to(three_sentences, _ => {
    study("s1", "il dort")
    study("s2", "il mange bien")
    go_to("03T10:00:00")
    expect send("ann", "PLAN 0 1 03:00\nNEXT") == "OK\nLISTEN s2 words=3 due=3 new=0"
    study("s2", "il mange bien")
    expect send("ann", "NEXT") == "REST due=1 until=2027-03-04T03:00:00.000Z"
    expect send("staff", "REMOVE fr s1\nREMOVE fr s3") == "OK\nOK"
    expect send("ann", "NEXT") == "REST due=0 until=2027-03-04T03:00:00.000Z"
    expect send("staff", "ADD fr s1 Il dort.") == "OK"
    expect send("ann", "PLAN 0 2 03:00\nNEXT") == "OK\nLISTEN s1 words=2 due=1 new=0"
  })
}

test "a plan catches up on the word that has waited longest, and brings no new word with it" {
  with_server(() => {
    expect send("staff", "ADD fr a Bonjour.") == "OK"
    log_in("ann", "ann", enroll("ann"))
    go_to("01T10:00:00")
    study("a", "bonjour")
    go_to("06T10:00:00")
    expect send("staff", "ADD fr b Il dort.") == "OK"
    _ = send("ann", "NEXT\nSKIP a")
    study("b", "il dort")
    expect send("staff", "ADD fr c Bonjour Marie, il dort.") == "OK"

    go_to("08T10:00:00")
    (plan, prompt) =
      each(("off", "c words=4 due=3 new=1"), ("10 20 03:00", "a words=1 due=1 new=0"))
    expect send("ann", "PLAN {plan}\nNEXT") == "OK\nLISTEN {prompt}"
  })
}

test "with a plan, waiting lowers the score of a sentence that has more new words than due ones" {
  with_ann_listening_to("Le chat dort.", _ => {
    study("s1", "le chat dort")
    expect send("staff", "ADD fr s2 Le chat dort sur un vieux lit.") == "OK"
    expect send("staff", "ADD fr s3 Le chien.\nREMOVE fr s1") == "OK\nOK"
    (plan, wait, prompt) = each(
      ("50 20 00:00", 0s, "s2 words=7 due=3 new=4"),
      ("50 20 00:00", 72h, "s3 words=2 due=1 new=1"),
      ("off", 72h, "s2 words=7 due=3 new=4"),
    )
    move_clock(44h + wait)
    expect send("ann", "PLAN {plan}\nNEXT") == "OK\nLISTEN {prompt}"
  })
}

test "a plan holds while several devices study at once" {
  with_ann_new_to(three_sentences, token => {
    devices = ["phone", "tablet", "laptop"]
    for device in devices { log_in(device, "ann", token) }
    limits = each("10 2", "4 20")
    expect send("ann", "PLAN {limits} 03:00") == "OK"
    session = "NEXT\nANSWER s1 il dort\nNEXT\nANSWER s2 il mange bien\nNEXT\nANSWER s3 le chat"
    replies = simulate(only: [], () => tasks.map(devices, device => send(device, session)))
    expect replies.sum(reply => reply.count("WORD 1 ")) == 2
    expect send("ann", "PLAN off\nTODAY").starts_with("OK\nOK new=4 sentences=2 ")
  })
}

test "an answer that races a lower plan is either counted first or refused" {
  with_ann_new_to(three_sentences, token => {
    log_in("tablet", "ann", token)
    _ = send("ann", "NEXT")
    (feedback, _) = simulate(
      only: [],
      () => tasks.all(() => send("ann", "ANSWER s1 il"), () => send("tablet", "PLAN 1 1 03:00")),
    )
    expect send("ann", "NEXT\nTODAY").lines()
      == if feedback == "ERR stale" {
        ["NONE due=0 needs=2 left=1", "OK new=0/1 sentences=0/1 starts=03:00"]
      } else {
        [
          "GAP s1 at=2 words=1 tries=3 Il [___].",
          "OK new=2/1 sentences=1/1 starts=03:00 until=2027-03-02T00:00:00.000Z",
        ]
      }
  })
}

test "a clock that's set back into a spent day lets no answer past the plan" {
  with_ann_new_to(three_sentences, _ => {
    (limits, prompt) = each(
      ("10 1", "REST due=0 until=2027-03-02T03:00:00.000Z"),
      ("3 20", "NONE due=0 needs=2 left=1"),
    )
    _ = send("ann", "PLAN {limits} 03:00")
    study("s1", "il dort")
    go_to("02T03:00:00")
    expect send("ann", "NEXT") == "LISTEN s2 words=3 due=0 new=2"
    go_to("02T02:00:00")
    expect send("ann", "ANSWER s2 il mange bien\nNEXT") == "ERR stale\n{prompt}"
    go_to("02T03:00:00")
    expect send("ann", "ANSWER s2 il mange bien").ends_with("\nDONE s2 Il mange bien.")
  })
}
