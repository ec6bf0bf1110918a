// These tests run the real main on a simulated network, disk and clock.
import tasks
import server/scenarios { checkpoint, move_clock, send_sigterm, wait, write_bytes }
import ./scenes/client {
  enroll, go_to, levels, log_in, restart_after_power_loss, send, send_last, staff_token, status_of,
  study,
}
import ./scenes/setups {
  three_sentences, with_ann_listening_to, with_ann_new_to, with_s2_left_open, with_server,
  with_two_courses,
}
import ./corrections { Correction }
import ./sentences { Sentence }
import ./state { Exercise }

with scenarios

test "staff add sentences, which survive a power failure" {
  with_server(() => {
    expect send("staff", "ADD fr s1 Le chat dort.") == "OK"
    expect send("staff", "ADD fr S2 Le chien dort.") == "ERR bad"
    expect send("staff", "ADD fr s2") == "ERR bad"

    restart_after_power_loss()
    expect send("again", "STAFF {staff_token}") == "OK"
    expect send("again", "ADD fr s1 Le chien dort.") == "ERR exists"
    expect send("again", "ADD fr s1 Le chat dort.") == "OK"
    expect send("again", "ADD en s1 The cat sleeps.") == "OK"
  })
}

test "a word doesn't count while no sentence has it, and then goes on from where it was" {
  with_ann_listening_to("Le chatt dort.", token => {
    expect send("ann", "ANSWER s1 le chatt dort").ends_with("\nDONE s1 Le chatt dort.")
    expect send("staff", "ADD fr s2 Le chat dort.\nREMOVE fr s1") == "OK\nOK"
    expect send("staff", "ADD fr-ca s1 Un chatt.") == "OK"
    if each(false, true) { restart_after_power_loss() }

    log_in("later", "ann", token)
    expect status_of("later") == "OK words=2 due=0 next=44h"
    expect levels("later") == "dort:1 le:1"

    move_clock(44h)
    expect status_of("later") == "OK words=2 due=2 next=0h"
    expect send("later", "NEXT") == "LISTEN s2 words=3 due=2 new=1"
    expect send("later", "ANSWER s2 le chat dort\nNEXT").ends_with(" dort.\nNONE due=0")
    expect status_of("later") == "OK words=3 due=0 next=44h"

    expect send("editor", "STAFF {staff_token}\nADD fr s3 Un chatt.") == "OK\nOK"
    expect status_of("later") == "OK words=4 due=1 next=0h"
    expect send("later", "NEXT") == "LISTEN s3 words=2 due=1 new=1"
    _ = send("later", "ANSWER s3 un chatt")
    expect levels("later") == "chat:1 chatt:2 dort:2 le:2 un:1"
  })
}

test "the words of a removed sentence that's finished are kept, but don't count" {
  with_ann_listening_to("Il pleut.", _ => {
    expect send("staff", "REMOVE fr s1") == "OK"
    expect send("ann", "ANSWER s1 il\nFIX s1 pleut").ends_with("\nDONE s1 Il pleut.")
    expect send("ann", "STATUS\nWORDS") == "OK words=0 due=0 allowance=50\nOK"
    expect send("staff", "ADD fr s2 Il pleut fort.") == "OK"
    expect levels("ann") == "il:1 pleut:0"
  })
}

test "an unanswered sentence gives way to a review that staff have put under its id" {
  with_s2_left_open(_ => {
    expect send("staff", "REMOVE fr s1\nREMOVE fr s2") == "OK\nOK"
    move_clock(48h)
    expect send("ann", "NEXT") == "LISTEN s2 words=2 due=0 new=2"
    expect send("staff", "ADD fr s2 Il neige.") == "OK"
    expect send("ann", "NEXT") == "LISTEN s2 words=2 due=1 new=1"
  })
}

test "a learner finishes a sentence that they've answered as it was, even if staff replace it" {
  with_server(() => {
    expect send("staff", "ADD fr s1 Oui.") == "OK"
    log_in("ann", "ann", enroll("ann"))
    _ = send("ann", "NEXT\nANSWER s1")
    expect send("staff", "REMOVE fr s1\nREMOVE fr s1") == "OK\nERR missing"
    expect send("staff", "ADD fr s1 Non merci.") == "OK"
    expect send("ann", "FIX s1 oui") == "WORD 1 right oui\nDONE s1 Oui."
  })
}

test "a learner can sign in to finish a sentence that was the last of its course" {
  with_two_courses("Il pleut.", token => {
    _ = send("b", "NEXT\nANSWER s1 il pleut")
    _ = send("a", "NEXT\nANSWER s1 il")
    expect send("staff", "REMOVE a s1") == "OK"
    expect send_last("bo", "LOGIN bo {enroll("bo")} a") == "ERR missing"

    log_in("again", "ann", token, "a")
    expect send("again", "NEXT") == "GAP s1 at=2 words=1 tries=3 Il [___]."
    expect send("again", "FIX s1 pleut\nNEXT").ends_with("\nDONE s1 Il pleut.\nNONE due=0")
    expect levels("b") == "il:1 pleut:1"
    expect send_last("late", "LOGIN ann {token} a") == "ERR missing"
  })
}

test "EDIT takes the texts that ADD does, for a sentence that exists, and only from staff" {
  with_ann_new_to(["Il dort."], _ => {
    expect send("staff", "EDIT fr s9 Il dort.\nEDIT de s1 Il dort.") == "ERR missing\nERR missing"
    for place in ["fr s1", "fr s9"] {
      for text in ["", " ...", " 我喜欢猫"] {
        expect send("staff", "EDIT {place}{text}") == "ERR bad"
      }

      for text in [" oui".repeat(51), " {"a".repeat(1_001)}"] {
        expect send("staff", "EDIT {place}{text}") == "ERR long"
      }
    }

    expect send("staff", "EDIT fr S1 Il mange.") == "ERR bad"
    expect send_last("ann", "EDIT fr s1 Il mange.") == "ERR unknown"
    expect send("staff", "ADD fr s1 Il dort.") == "OK"
    expect send("staff", "EDIT fr s1 Il mange.\nADD fr s1 Il dort.") == "OK\nERR exists"
  })
}

test "a sentence that's edited after its answer is finished as it was, and rests out its hour" {
  with_ann_new_to(["Il mange bein."], _ => {
    gap = "GAP s1 at=3 words=1 tries=3 Il mange [___]."
    expect send("ann", "NEXT\nANSWER s1 il mange").ends_with("\n{gap}")
    expect send("staff", "EDIT fr s1 Il mange bien.") == "OK"
    expect send("ann", "NEXT") == gap
    expect send("ann", "SHOW s1") == "COPY s1 at=3 words=1 Il mange [bein]."
    expect send("ann", "FIX s1 bein") == "WORD 3 right bein\nDONE s1 Il mange bein."
    expect send("ann", "NEXT") == "NONE due=0"
    move_clock(1h)
    expect send("ann", "NEXT") == "LISTEN s1 words=3 due=0 new=1"
  })
}

test "a word that's edited out doesn't count, and keeps its level and date for when it's back" {
  with_ann_new_to(["Il dort."], _ => {
    study("s1", "il dort")
    (cards, today) = (send("ann", "WORDS").lines().map(line => Text(line)), send("ann", "TODAY"))
    expect cards[0].starts_with("CARD dort level=1 due=2027-03-03T06:00:")
    expect cards[1].starts_with("CARD il level=1 due=2027-03-03T06:00:")

    expect send("staff", "EDIT fr s1 Il mange.") == "OK"
    expect send("ann", "NEXT\nWORDS\nTODAY") == "NONE due=0\n{cards[1]}\nOK\n{today}"
    expect send("staff", "EDIT fr s1 Il dort.") == "OK"
    expect send("ann", "WORDS") == "{cards[0]}\n{cards[1]}\nOK"
  })
}

const well_answered =
  "WORD 1 right il\nWORD 2 right mange\nWORD 3 right bien\nDONE s1 Il mange bien."

test "an open sentence is graded against its edited text, even after a restart" {
  with_ann_new_to(["Il mange bein."], token => {
    expect send("ann", "NEXT") == "LISTEN s1 words=3 due=0 new=3"
    for _ in 0..2 { expect send("staff", "EDIT fr s1 Il mange bien.") == "OK" }
    device = each("ann", "after")
    if device == "after" {
      restart_after_power_loss()
      log_in(device, "ann", token)
    }

    expect send(device, "ANSWER s1 il mange bien") == well_answered
  })
}

test "each learner's LISTEN, and their day, count the edited text's words" {
  with_ann_new_to(["Il dort dort bien."], _ => {
    log_in("bo", "bo", enroll("bo"))
    for name in ["ann", "bo"] { expect send(name, "NEXT") == "LISTEN s1 words=4 due=0 new=3" }
    expect send("staff", "EDIT fr s1 Il dort.") == "OK"
    for name in ["ann", "bo"] { expect send(name, "NEXT") == "LISTEN s1 words=2 due=0 new=2" }
    expect send("ann", "ANSWER s1 il dort").ends_with("\nDONE s1 Il dort.")
    expect send("ann", "TODAY") == "OK new=2 sentences=1 until=2027-03-02T00:00:00.000Z"
  })
}

test "EDIT reaches a sentence that was added again, unless that withdrew it, and only in its course" {
  with_ann_new_to(["Il mange bein."], _ => {
    expect send("staff", "ADD fr-ca s1 Il mange bein.") == "OK"
    log_in("bo", "bo", enroll("bo"), "fr-ca")
    for name in ["ann", "bo"] { expect send(name, "NEXT") == "LISTEN s1 words=3 due=0 new=3" }
    expect send("staff", "REMOVE fr s1\nEDIT fr s1 Il mange bien.") == "OK\nERR missing"
    word = each("bein", "bian", "bien")
    expect send("staff", "ADD fr s1 Il mange {word}.") == "OK"
    expect send("staff", "EDIT fr s1 Il mange bien.") == "OK"
    if word != "bein" {
      expect send("ann", "ANSWER s1 il mange bien\nNEXT")
        == "ERR stale\nLISTEN s1 words=3 due=0 new=3"
    }

    expect send("ann", "ANSWER s1 il mange bien") == well_answered
    expect send("bo", "ANSWER s1 il mange bien").contains("\nWORD 3 misspelled bien\n")
  })
}

test "an edit that's over a learner's allowance withdraws their sentence, which doesn't rest" {
  with_ann_new_to(["Il mange bein."], _ => {
    log_in("bo", "bo", enroll("bo"))
    _ = (send("ann", "NEXT"), send("bo", "ALLOW 4\nNEXT"))
    expect send("staff", "EDIT fr s1 Il mange très bien.") == "OK"
    expect send("ann", "ANSWER s1 il mange bein\nNEXT") == "ERR stale\nNONE due=0 needs=4"
    expect send("ann", "ALLOW 4\nSKIP s1\nNEXT") == "OK\nERR stale\nLISTEN s1 words=4 due=0 new=4"
    expect send("bo", "ANSWER s1 il mange très bien").ends_with("\nDONE s1 Il mange très bien.")
  })
}

test "an edit withdraws a sentence if the day has too few new words left for it" {
  with_ann_new_to(three_sentences, _ => {
    study("s1", "il dort")
    expect send("ann", "PLAN 4 20 03:00\nNEXT") == "OK\nLISTEN s2 words=3 due=0 new=2"
    expect send("staff", "EDIT fr s2 Il dort très bien.") == "OK"
    expect send("ann", "NEXT") == "LISTEN s2 words=4 due=0 new=2"
    expect send("staff", "EDIT fr s2 Il mange très bien.") == "OK"
    expect send("ann", "ANSWER s2 il\nNEXT") == "ERR stale\nNONE due=0 needs=3 left=2"
    expect send("ann", "PLAN off\nSKIP s2") == "OK\nERR stale"
    expect send("ann", "TODAY") == "OK new=2 sentences=1 until=2027-03-02T00:00:00.000Z"
  })
}

test "a sentence that a clock left with no room takes its edit, and is answered once there's room" {
  with_ann_new_to(three_sentences, _ => {
    _ = send("ann", "PLAN 10 1 03:00")
    study("s1", "il dort")
    go_to("02T03:00:00")
    expect send("ann", "NEXT") == "LISTEN s2 words=3 due=0 new=2"
    go_to("02T02:00:00")
    expect send("staff", "EDIT fr s2 Il mange mal.") == "OK"
    expect send("ann", "ANSWER s2 il mange mal") == "ERR stale"
    go_to("02T03:00:00")
    expect send("ann", "ANSWER s2 il mange mal").ends_with("\nDONE s2 Il mange mal.")
  })
}

test "an open sentence whose due words are edited out gives way to a review" {
  with_ann_new_to(three_sentences, _ => {
    study("s1", "il dort")
    study("s2", "il mange bien")
    move_clock(48h)
    expect send("ann", "NEXT") == "LISTEN s2 words=3 due=3 new=0"
    expect send("staff", "EDIT fr s2 Elle chante.") == "OK"
    expect send("ann", "NEXT") == "LISTEN s1 words=2 due=2 new=0"
  })
}

test "each answer that races an edit is graded against one text, which it's finished with" {
  with_ann_new_to(["Il mange bein."], _ => {
    log_in("bo", "bo", enroll("bo"))
    names = ["ann", "bo"]
    for name in names { _ = send(name, "NEXT") }
    (_, replies) = simulate(only: [], () => {
      tasks.all(
        () => send("staff", "EDIT fr s1 Il mange bien."),
        () => tasks.map(names, name => send(name, "ANSWER s1 il mange bien")),
      )
    })

    for i, name in names {
      if replies[i] == well_answered { continue }
      expect replies[i].contains("\nWORD 3 misspelled bien\n")
      expect send(name, "FIX s1 bein") == "WORD 3 right bein\nDONE s1 Il mange bein."
    }
  })
}

test "a sentence that's picked as it's edited has the new text, if that's within the allowance" {
  with_ann_new_to(["Il mange bein."], _ => {
    (text, reply) = each(("Il mange bien.", well_answered), ("Il mange très bien.", "ERR stale"))
    _ = simulate(
      only: [],
      () => tasks.all(() => send("staff", "EDIT fr s1 {text}"), () => send("ann", "NEXT")),
    )
    expect send("ann", "ANSWER s1 il mange bien") == reply
  })
}

test "whatever fails, an edit reaches the course and its listener or neither, and OK means both" {
  with_ann_new_to(["Il mange bein."], token => {
    _ = send("ann", "NEXT")
    reply = simulate(() => send("staff", "EDIT fr s1 Il mange bien."))

    expect send("editor", "STAFF {staff_token}") == "OK"
    was_saved = send("editor", "ADD fr s1 Il mange bien.") == "OK"
    expect was_saved or reply != "OK"
    log_in("after", "ann", token)
    mark = if was_saved { "right" } else { "misspelled" }
    expect send("after", "ANSWER s1 il mange bien").contains("\nWORD 3 {mark} bien\n")
  })
}

test "a reused id withdraws the old text if it's unanswered, at no cost, even after a restart" {
  with_ann_new_to(["Il dort."], token => {
    bo_token = enroll("bo")
    log_in("bo", "bo", bo_token)
    _ = (send("ann", "NEXT"), send("bo", "NEXT\nANSWER s1 il"))
    expect send("staff", "REMOVE fr s1\nADD fr s1 Nous chantons.") == "OK\nOK"
    if each(false, true) { restart_after_power_loss() }

    log_in("ann later", "ann", token)
    expect send("ann later", "ANSWER s1 nous chantons\nTODAY") == "ERR stale\nOK new=0 sentences=0"
    expect send("ann later", "NEXT") == "LISTEN s1 words=2 due=0 new=2"
    expect send("ann later", "ANSWER s1 nous chantons").ends_with("\nDONE s1 Nous chantons.")
    log_in("bo later", "bo", bo_token)
    expect send("bo later", "FIX s1 dort").ends_with("\nDONE s1 Il dort.")
  })
}

test "an open sentence outlasts its removal, its own text again, and another id or course" {
  with_ann_new_to(["Il dort."], _ => {
    _ = send("ann", "NEXT")
    expect send("staff", "REMOVE fr s1") == "OK"
    addition = each("", "fr s1 Il dort.", "fr s2 Nous chantons.", "fr-ca s1 Nous chantons.")
    if addition != "" { expect send("staff", "ADD {addition}") == "OK" }
    expect send("ann", "ANSWER s1 il dort").ends_with("\nDONE s1 Il dort.")
  })
}

test "a text that a reused id withdrew stays withdrawn, whatever staff do next" {
  with_ann_new_to(["Il dort."], _ => {
    _ = send("ann", "NEXT")
    _ = send("staff", "REMOVE fr s1\nADD fr s1 Nous chantons.\nREMOVE fr s1")
    if each(false, true) { expect send("staff", "ADD fr s1 Il dort.") == "OK" }
    expect send("ann", "ANSWER s1 il dort") == "ERR stale"
  })
}

test "each answer that races a reused id is finished with the old text, or refused" {
  with_ann_new_to(["Il dort."], _ => {
    log_in("bo", "bo", enroll("bo"))
    names = ["ann", "bo"]
    for name in names { _ = send(name, "NEXT") }
    expect send("staff", "REMOVE fr s1") == "OK"
    (_, replies) = simulate(only: [], () => {
      tasks.all(
        () => send("staff", "ADD fr s1 Nous chantons."),
        () => tasks.map(names, name => send(name, "ANSWER s1 il")),
      )
    })

    for i, name in names {
      gap = "GAP s1 at=2 words=1 tries=3 Il [___]."
      expect replies[i] == "ERR stale" or replies[i].ends_with("\n{gap}")
      expect send(name, "NEXT")
        == if replies[i] == "ERR stale" { "LISTEN s1 words=2 due=0 new=2" } else { gap }
    }
  })
}

test "whatever fails, a reused id is saved with its withdrawals or not at all, and OK means both" {
  with_ann_new_to(["Il dort."], token => {
    _ = send("ann", "NEXT")
    expect send("staff", "REMOVE fr s1") == "OK"
    reply = simulate(() => send("staff", "ADD fr s1 Nous chantons."))

    expect send("editor", "STAFF {staff_token}") == "OK"
    was_saved = send("editor", "ADD fr s1 Il dort.") == "ERR exists"
    expect was_saved or reply != "OK"
    log_in("after", "ann", token)
    expect (send("after", "ANSWER s1 il dort") == "ERR stale") == was_saved
  })
}

test "a text that an earlier build left unanswered under a reused id is withdrawn at the start" {
  with saved_state.Store = database.open_in("data") {
    database.change(rules.no_caller(), (state, _) => {
      (was, is_now) = (Sentence.parse("Il dort."), Sentence.parse("Nous chantons."))
      state.sentences.put(("fr", "s1"), is_now)
      state.exercises.put(("ann", "fr"), Exercise { id: "s1", sentence: was })
      state.exercises.put(("bo", "fr"), Exercise { id: "s1", sentence: is_now })
      state.exercises.put(("cy", "fr"), Exercise { id: "s2", sentence: was })
      answered = Exercise { id: "s1", sentence: was, correction: Correction([]) }
      state.exercises.put(("di", "fr"), answered)
    })

    mend_old_data()
    expect database.state().exercises.all().keys().map(key => key.0) == ["bo", "cy", "di"]
  }
}
