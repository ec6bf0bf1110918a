// ADD and REMOVE, and an id that is removed and then used again.
import tasks
import server/scenarios { move_clock }
import ./client {
  enroll, levels, log_in, restart_after_power_loss, send, send_last, staff_token, status_of,
}
import ./setups {
  with_ann_listening_to, with_ann_new_to, with_s2_left_open, with_server, with_two_courses,
}

with scenarios

test "staff add sentences, which survive a power failure" {
  with_server(() => {
    expect send("staff", "ADD fr s1 Le chat dort.") == "OK"
    expect send("staff", "ADD fr S2 Le chien dort.") == "ERR bad"
    expect send("staff", "ADD fr s2") == "ERR bad"

    restart_after_power_loss()
    expect send("again", "STAFF {staff_token}") == "OK"
    expect send("again", "ADD fr s1 Le chien dort.") == "ERR exists"
    expect send("again", "ADD fr s1 Le chat dort.") == "OK"
    expect send("again", "ADD en s1 The cat sleeps.") == "OK"
  })
}

test "a word doesn't count while no sentence has it, and then goes on from where it was" {
  with_ann_listening_to("Le chatt dort.", token => {
    expect send("ann", "ANSWER s1 le chatt dort").ends_with("\nDONE s1 Le chatt dort.")
    expect send("staff", "ADD fr s2 Le chat dort.\nREMOVE fr s1") == "OK\nOK"
    expect send("staff", "ADD fr-ca s1 Un chatt.") == "OK"
    if each(false, true) { restart_after_power_loss() }

    log_in("later", "ann", token)
    expect status_of("later") == "OK words=2 due=0 next=44h"
    expect levels("later") == "dort:1 le:1"

    move_clock(44h)
    expect status_of("later") == "OK words=2 due=2 next=0h"
    expect send("later", "NEXT") == "LISTEN s2 words=3 due=2 new=1"
    expect send("later", "ANSWER s2 le chat dort\nNEXT").ends_with(" dort.\nNONE due=0")
    expect status_of("later") == "OK words=3 due=0 next=44h"

    expect send("editor", "STAFF {staff_token}\nADD fr s3 Un chatt.") == "OK\nOK"
    expect status_of("later") == "OK words=4 due=1 next=0h"
    expect send("later", "NEXT") == "LISTEN s3 words=2 due=1 new=1"
    _ = send("later", "ANSWER s3 un chatt")
    expect levels("later") == "chat:1 chatt:2 dort:2 le:2 un:1"
  })
}

test "the words of a removed sentence that's finished are kept, but don't count" {
  with_ann_listening_to("Il pleut.", _ => {
    expect send("staff", "REMOVE fr s1") == "OK"
    expect send("ann", "ANSWER s1 il\nFIX s1 pleut").ends_with("\nDONE s1 Il pleut.")
    expect send("ann", "STATUS\nWORDS") == "OK words=0 due=0 allowance=50\nOK"
    expect send("staff", "ADD fr s2 Il pleut fort.") == "OK"
    expect levels("ann") == "il:1 pleut:0"
  })
}

test "a learner can sign in to finish a sentence that was the last of its course" {
  with_two_courses("Il pleut.", token => {
    _ = send("b", "NEXT\nANSWER s1 il pleut")
    _ = send("a", "NEXT\nANSWER s1 il")
    expect send("staff", "REMOVE a s1") == "OK"
    expect send_last("bo", "LOGIN bo {enroll("bo")} a") == "ERR missing"

    log_in("again", "ann", token, "a")
    expect send("again", "NEXT") == "GAP s1 at=2 words=1 tries=3 Il [___]."
    expect send("again", "FIX s1 pleut\nNEXT").ends_with("\nDONE s1 Il pleut.\nNONE due=0")
    expect levels("b") == "il:1 pleut:1"
    expect send_last("late", "LOGIN ann {token} a") == "ERR missing"
  })
}

test "an open sentence outlasts its removal, its own text again, and another id or course" {
  with_ann_new_to(["Il dort."], _ => {
    _ = send("ann", "NEXT")
    expect send("staff", "REMOVE fr s1") == "OK"
    addition = each("", "fr s1 Il dort.", "fr s2 Nous chantons.", "fr-ca s1 Nous chantons.")
    if addition != "" { expect send("staff", "ADD {addition}") == "OK" }
    expect send("ann", "ANSWER s1 il dort").ends_with("\nDONE s1 Il dort.")
  })
}

test "a learner finishes a sentence that they've answered as it was, even if staff replace it" {
  with_server(() => {
    expect send("staff", "ADD fr s1 Oui.") == "OK"
    log_in("ann", "ann", enroll("ann"))
    _ = send("ann", "NEXT\nANSWER s1")
    expect send("staff", "REMOVE fr s1\nREMOVE fr s1") == "OK\nERR missing"
    expect send("staff", "ADD fr s1 Non merci.") == "OK"
    expect send("ann", "FIX s1 oui") == "WORD 1 right oui\nDONE s1 Oui."
  })
}

test "a reused id withdraws the old text if it's unanswered, at no cost, even after a restart" {
  with_ann_new_to(["Il dort."], token => {
    bo_token = enroll("bo")
    log_in("bo", "bo", bo_token)
    _ = (send("ann", "NEXT"), send("bo", "NEXT\nANSWER s1 il"))
    expect send("staff", "REMOVE fr s1\nADD fr s1 Nous chantons.") == "OK\nOK"
    if each(false, true) { restart_after_power_loss() }

    log_in("ann later", "ann", token)
    expect send("ann later", "ANSWER s1 nous chantons\nTODAY") == "ERR stale\nOK new=0 sentences=0"
    expect send("ann later", "NEXT") == "LISTEN s1 words=2 due=0 new=2"
    expect send("ann later", "ANSWER s1 nous chantons").ends_with("\nDONE s1 Nous chantons.")
    log_in("bo later", "bo", bo_token)
    expect send("bo later", "FIX s1 dort").ends_with("\nDONE s1 Il dort.")
  })
}

test "a review that staff put under an open sentence's id is offered in place of the old text" {
  with_s2_left_open(_ => {
    expect send("staff", "REMOVE fr s1\nREMOVE fr s2") == "OK\nOK"
    move_clock(48h)
    expect send("ann", "NEXT") == "LISTEN s2 words=2 due=0 new=2"
    expect send("staff", "ADD fr s2 Il neige.") == "OK"
    expect send("ann", "SKIP s2") == "ERR stale"
    expect send("ann", "NEXT") == "LISTEN s2 words=2 due=1 new=1"
  })
}

test "a text that a reused id withdrew stays withdrawn, whatever staff do next" {
  with_ann_new_to(["Il dort."], _ => {
    _ = send("ann", "NEXT")
    _ = send("staff", "REMOVE fr s1\nADD fr s1 Nous chantons.\nREMOVE fr s1")
    if each(false, true) { expect send("staff", "ADD fr s1 Il dort.") == "OK" }
    expect send("ann", "ANSWER s1 il dort") == "ERR stale"
  })
}

test "each answer that races a reused id is finished with the old text, or refused" {
  with_ann_new_to(["Il dort."], _ => {
    log_in("bo", "bo", enroll("bo"))
    names = ["ann", "bo"]
    for name in names { _ = send(name, "NEXT") }
    expect send("staff", "REMOVE fr s1") == "OK"
    (_, replies) = simulate(only: [], () => {
      tasks.all(
        () => send("staff", "ADD fr s1 Nous chantons."),
        () => tasks.map(names, name => send(name, "ANSWER s1 il")),
      )
    })

    for i, name in names {
      gap = "GAP s1 at=2 words=1 tries=3 Il [___]."
      expect replies[i] == "ERR stale" or replies[i].ends_with("\n{gap}")
      expect send(name, "NEXT")
        == if replies[i] == "ERR stale" { "LISTEN s1 words=2 due=0 new=2" } else { gap }
    }
  })
}

test "whatever fails, a reused id is saved with its withdrawals or not at all, and OK means both" {
  with_ann_new_to(["Il dort."], token => {
    _ = send("ann", "NEXT")
    expect send("staff", "REMOVE fr s1") == "OK"
    reply = simulate(() => send("staff", "ADD fr s1 Nous chantons."))

    expect send("editor", "STAFF {staff_token}") == "OK"
    was_saved = send("editor", "ADD fr s1 Il dort.") == "ERR exists"
    expect was_saved or reply != "OK"
    log_in("after", "ann", token)
    expect (send("after", "ANSWER s1 il dort") == "ERR stale") == was_saved
  })
}
