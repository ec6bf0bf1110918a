// EDIT, and what it does to the learners who have that sentence open.
import tasks
import server/scenarios { move_clock }
import ./client {
  enroll, go_to, log_in, restart_after_power_loss, send, send_last, staff_token, study,
}
import ./setups { three_sentences, with_ann_new_to }

with scenarios

const well_answered =
  "WORD 1 right il\nWORD 2 right mange\nWORD 3 right bien\nDONE s1 Il mange bien."

test "EDIT takes the texts that ADD does, for a sentence that exists, and only from staff" {
  with_ann_new_to(["Il dort."], _ => {
    expect send("staff", "EDIT fr s9 Il dort.\nEDIT de s1 Il dort.") == "ERR missing\nERR missing"
    for place in ["fr s1", "fr s9"] {
      for text in ["", " ...", " 我喜欢猫"] {
        expect send("staff", "EDIT {place}{text}") == "ERR bad"
      }

      for text in [" oui".repeat(51), " {"a".repeat(1_001)}"] {
        expect send("staff", "EDIT {place}{text}") == "ERR long"
      }
    }

    expect send("staff", "EDIT fr S1 Il mange.") == "ERR bad"
    expect send_last("ann", "EDIT fr s1 Il mange.") == "ERR unknown"
    expect send("staff", "ADD fr s1 Il dort.") == "OK"
    expect send("staff", "EDIT fr s1 Il mange.\nADD fr s1 Il dort.") == "OK\nERR exists"
  })
}

test "a sentence that's edited after its answer is finished as it was, and rests out its hour" {
  with_ann_new_to(["Il mange bein."], _ => {
    gap = "GAP s1 at=3 words=1 tries=3 Il mange [___]."
    expect send("ann", "NEXT\nANSWER s1 il mange").ends_with("\n{gap}")
    expect send("staff", "EDIT fr s1 Il mange bien.") == "OK"
    expect send("ann", "NEXT") == gap
    expect send("ann", "SHOW s1") == "COPY s1 at=3 words=1 Il mange [bein]."
    expect send("ann", "FIX s1 bein") == "WORD 3 right bein\nDONE s1 Il mange bein."
    expect send("ann", "NEXT") == "NONE due=0"
    move_clock(1h)
    expect send("ann", "NEXT") == "LISTEN s1 words=3 due=0 new=1"
  })
}

test "a word that's edited out doesn't count, and keeps its level and date for when it's back" {
  with_ann_new_to(["Il dort."], _ => {
    study("s1", "il dort")
    (cards, today) = (send("ann", "WORDS").lines().map(line => Text(line)), send("ann", "TODAY"))
    expect cards[0].starts_with("CARD dort level=1 due=2027-03-03T06:00:")
    expect cards[1].starts_with("CARD il level=1 due=2027-03-03T06:00:")

    expect send("staff", "EDIT fr s1 Il mange.") == "OK"
    expect send("ann", "NEXT\nWORDS\nTODAY") == "NONE due=0\n{cards[1]}\nOK\n{today}"
    expect send("staff", "EDIT fr s1 Il dort.") == "OK"
    expect send("ann", "WORDS") == "{cards[0]}\n{cards[1]}\nOK"
  })
}

test "an open sentence is graded against its edited text, even after a restart" {
  with_ann_new_to(["Il mange bein."], token => {
    expect send("ann", "NEXT") == "LISTEN s1 words=3 due=0 new=3"
    for _ in 0..2 { expect send("staff", "EDIT fr s1 Il mange bien.") == "OK" }
    device = each("ann", "after")
    if device == "after" {
      restart_after_power_loss()
      log_in(device, "ann", token)
    }

    expect send(device, "ANSWER s1 il mange bien") == well_answered
  })
}

test "each learner's LISTEN, and their day, count the edited text's words" {
  with_ann_new_to(["Il dort dort bien."], _ => {
    log_in("bo", "bo", enroll("bo"))
    for name in ["ann", "bo"] { expect send(name, "NEXT") == "LISTEN s1 words=4 due=0 new=3" }
    expect send("staff", "EDIT fr s1 Il dort.") == "OK"
    for name in ["ann", "bo"] { expect send(name, "NEXT") == "LISTEN s1 words=2 due=0 new=2" }
    expect send("ann", "ANSWER s1 il dort").ends_with("\nDONE s1 Il dort.")
    expect send("ann", "TODAY") == "OK new=2 sentences=1 until=2027-03-02T00:00:00.000Z"
  })
}

test "EDIT reaches a sentence that was added again, unless that withdrew it, and only in its course" {
  with_ann_new_to(["Il mange bein."], _ => {
    expect send("staff", "ADD fr-ca s1 Il mange bein.") == "OK"
    log_in("bo", "bo", enroll("bo"), "fr-ca")
    for name in ["ann", "bo"] { expect send(name, "NEXT") == "LISTEN s1 words=3 due=0 new=3" }
    expect send("staff", "REMOVE fr s1\nEDIT fr s1 Il mange bien.") == "OK\nERR missing"
    word = each("bein", "bian", "bien")
    expect send("staff", "ADD fr s1 Il mange {word}.") == "OK"
    expect send("staff", "EDIT fr s1 Il mange bien.") == "OK"
    if word != "bein" {
      expect send("ann", "ANSWER s1 il mange bien\nNEXT")
        == "ERR stale\nLISTEN s1 words=3 due=0 new=3"
    }

    expect send("ann", "ANSWER s1 il mange bien") == well_answered
    expect send("bo", "ANSWER s1 il mange bien").contains("\nWORD 3 misspelled bien\n")
  })
}

test "an edit that's over a learner's allowance withdraws their sentence, which doesn't rest" {
  with_ann_new_to(["Il mange bein."], _ => {
    log_in("bo", "bo", enroll("bo"))
    _ = (send("ann", "NEXT"), send("bo", "ALLOW 4\nNEXT"))
    expect send("staff", "EDIT fr s1 Il mange très bien.") == "OK"
    expect send("ann", "ANSWER s1 il mange bein\nNEXT") == "ERR stale\nNONE due=0 needs=4"
    expect send("ann", "ALLOW 4\nSKIP s1\nNEXT") == "OK\nERR stale\nLISTEN s1 words=4 due=0 new=4"
    expect send("bo", "ANSWER s1 il mange très bien").ends_with("\nDONE s1 Il mange très bien.")
  })
}

test "an edit withdraws a sentence if the day has too few new words left for it" {
  with_ann_new_to(three_sentences, _ => {
    study("s1", "il dort")
    expect send("ann", "PLAN 4 20 03:00\nNEXT") == "OK\nLISTEN s2 words=3 due=0 new=2"
    expect send("staff", "EDIT fr s2 Il dort très bien.") == "OK"
    expect send("ann", "NEXT") == "LISTEN s2 words=4 due=0 new=2"
    expect send("staff", "EDIT fr s2 Il mange très bien.") == "OK"
    expect send("ann", "ANSWER s2 il\nNEXT") == "ERR stale\nNONE due=0 needs=3 left=2"
    expect send("ann", "PLAN off\nSKIP s2") == "OK\nERR stale"
    expect send("ann", "TODAY") == "OK new=2 sentences=1 until=2027-03-02T00:00:00.000Z"
  })
}

test "a sentence that a clock left with no room takes its edit, and is answered once there's room" {
  with_ann_new_to(three_sentences, _ => {
    _ = send("ann", "PLAN 10 1 03:00")
    study("s1", "il dort")
    go_to("02T03:00:00")
    expect send("ann", "NEXT") == "LISTEN s2 words=3 due=0 new=2"
    go_to("02T02:00:00")
    expect send("staff", "EDIT fr s2 Il mange mal.") == "OK"
    expect send("ann", "ANSWER s2 il mange mal") == "ERR stale"
    go_to("02T03:00:00")
    expect send("ann", "ANSWER s2 il mange mal").ends_with("\nDONE s2 Il mange mal.")
  })
}

test "an open sentence whose due words are edited out gives way to a review" {
  with_ann_new_to(three_sentences, _ => {
    study("s1", "il dort")
    study("s2", "il mange bien")
    move_clock(48h)
    expect send("ann", "NEXT") == "LISTEN s2 words=3 due=3 new=0"
    expect send("staff", "EDIT fr s2 Elle chante.") == "OK"
    expect send("ann", "NEXT") == "LISTEN s1 words=2 due=2 new=0"
  })
}

test "each answer that races an edit is graded against one text, which it's finished with" {
  with_ann_new_to(["Il mange bein."], _ => {
    log_in("bo", "bo", enroll("bo"))
    names = ["ann", "bo"]
    for name in names { _ = send(name, "NEXT") }
    (_, replies) = simulate(only: [], () => {
      tasks.all(
        () => send("staff", "EDIT fr s1 Il mange bien."),
        () => tasks.map(names, name => send(name, "ANSWER s1 il mange bien")),
      )
    })

    for i, name in names {
      if replies[i] == well_answered { continue }
      expect replies[i].contains("\nWORD 3 misspelled bien\n")
      expect send(name, "FIX s1 bein") == "WORD 3 right bein\nDONE s1 Il mange bein."
    }
  })
}

test "a sentence that's picked as it's edited has the new text, if that's within the allowance" {
  with_ann_new_to(["Il mange bein."], _ => {
    (text, reply) = each(("Il mange bien.", well_answered), ("Il mange très bien.", "ERR stale"))
    _ = simulate(
      only: [],
      () => tasks.all(() => send("staff", "EDIT fr s1 {text}"), () => send("ann", "NEXT")),
    )
    expect send("ann", "ANSWER s1 il mange bien") == reply
  })
}

test "whatever fails, an edit reaches the course and its listener or neither, and OK means both" {
  with_ann_new_to(["Il mange bein."], token => {
    _ = send("ann", "NEXT")
    reply = simulate(() => send("staff", "EDIT fr s1 Il mange bien."))

    expect send("editor", "STAFF {staff_token}") == "OK"
    was_saved = send("editor", "ADD fr s1 Il mange bien.") == "OK"
    expect was_saved or reply != "OK"
    log_in("after", "ann", token)
    mark = if was_saved { "right" } else { "misspelled" }
    expect send("after", "ANSWER s1 il mange bien").contains("\nWORD 3 {mark} bien\n")
  })
}
