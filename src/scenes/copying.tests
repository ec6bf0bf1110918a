// A word that was shown doesn't count as remembered.
import tasks
import server/scenarios { move_clock }
import ./client { enroll, levels, log_in, restart_after_power_loss, send }
import ./setups { with_server, with_two_courses }

with scenarios

test "reconnecting after an answer was shown gives no second first attempt" {
  with_server(() => {
    expect send("staff", "ADD fr s1 Il pleut.") == "OK"
    token = enroll("ann")
    log_in("before", "ann", token)
    _ = send("before", "NEXT\nANSWER s1 il")
    expect send("before", "SHOW s1") == "COPY s1 at=2 words=1 Il [pleut]."

    restart_after_power_loss()
    log_in("after", "ann", token)
    expect send("after", "NEXT") == "COPY s1 at=2 words=1 Il [pleut]."
    expect send("after", "ANSWER s1 il pleut") == "ERR stale"
    expect send("after", "FIX s1 pleut") == "WORD 2 right pleut\nDONE s1 Il pleut."
  })
}

test "a word isn't listed while a gap hides it" {
  with_two_courses("Le chat dort.", _ => {
    expect send("a", "NEXT\nANSWER s1 le chta dort").ends_with(" Le [___] dort.")
    expect levels("a") == "dort:1 le:1"
    _ = send("a", each("FIX s1 chat", "SHOW s1", "SKIP s1"))
    expect levels("a") == "chat:0 dort:1 le:1"
  })
}

test "a word isn't listed while a gap in another course hides it" {
  with_two_courses("Le chat dort.", _ => {
    _ = send("b", "NEXT\nANSWER s1 le chat dort")
    _ = send("a", "NEXT\nANSWER s1 la chat dor")
    expect levels("b") == "chat:1"
    expect send("a", "FIX s1 le").ends_with(" Le chat [___].")
    expect levels("b") == "chat:1 le:1"
  })
}

test "a word that was shown in one course earns nothing in another, even after a restart" {
  with_two_courses("Il pleut.", token => {
    expect send("a", "NEXT\nANSWER s1 il\nSHOW s1").ends_with(" Il [pleut].")
    restart_after_power_loss()
    log_in("after", "ann", token, "b")
    move_clock(each(0s, 58m))
    expect send("after", "NEXT\nANSWER s1 il pleut").ends_with("\nDONE s1 Il pleut.")
    expect send("after", "STATUS").starts_with("OK words=2 due=0 ")

    // A word at level 1 wouldn't be due for 44 hours.
    move_clock(1h)
    expect send("after", "NEXT") == "LISTEN s1 words=2 due=2 new=0"
    _ = send("after", "ANSWER s1 il pleut")
    expect levels("after") == "il:1 pleut:1"
  })
}

test "a word that's due in one course doesn't go up just after it was shown in another" {
  with_two_courses("Il pleut.", _ => {
    _ = send("b", "NEXT\nANSWER s1 il pleut")
    move_clock(48h)
    _ = send("a", "NEXT\nANSWER s1 il pleut")
    expect send("b", "NEXT\nANSWER s1 il pleut").starts_with("LISTEN s1 words=2 due=2 ")
    move_clock(1h)
    _ = send("b", "NEXT\nANSWER s1 il pleut")
    expect levels("b") == "il:2 pleut:2"
  })
}

test "a word that WORDS lists in one course earns nothing in another" {
  with_two_courses("Il pleut.", _ => {
    _ = send("a", "NEXT\nANSWER s1 il pleut")
    move_clock(2h)
    expect send("a", "WORDS il").starts_with("CARD pleut ")
    _ = send("b", "NEXT\nANSWER s1 il pleut")
    expect levels("b") == "il:1"
    move_clock(1h)
    expect send("b", "STATUS").starts_with("OK words=2 due=1 ")
  })
}

test "a swapped word that the marks put in its place earns nothing in another course" {
  with_two_courses("Il pleut.", _ => {
    attempt = each("ANSWER s1 pleut il", "ANSWER s1\nFIX s1 pleut il")
    expect send("a", "NEXT\n{attempt}").contains("WORD 1 swapped il\nWORD 2 swapped pleut\n")
    _ = send("b", "NEXT\nANSWER s1 il pleut")
    move_clock(1h)
    expect send("b", "NEXT") == "LISTEN s1 words=2 due=2 new=0"
  })
}

test "a word that stayed hidden in one course counts in another" {
  with_two_courses("Il pleut.", _ => {
    _ = send("a", "NEXT\nANSWER s1 il\nSKIP s1")
    _ = send("b", "NEXT\nANSWER s1 il pleut")
    expect levels("b").ends_with("pleut:1")
  })
}

test "of two answers that are sent to two courses at once, only the first counts" {
  with_two_courses("Oui.", _ => {
    courses = ["a", "b"]
    for course in courses { _ = send(course, "NEXT") }
    _ = simulate(only: [], () => tasks.map(courses, course => send(course, "ANSWER s1 oui")))
    move_clock(1h)
    expect courses.count(course => send(course, "STATUS").starts_with("OK words=1 due=0 ")) == 1
  })
}

test "whatever fails, a word that the learner was sent is noted as shown" {
  with_two_courses("Oui.", token => {
    (answer, request) = each(("ANSWER s1", "SHOW s1"), ("ANSWER s1\nSKIP s1", "WORDS"))
    _ = send("a", "NEXT\n{answer}")
    reply = simulate(() => send("a", request))

    log_in("after", "ann", token, "b")
    expect send("after", "NEXT\nANSWER s1 oui").ends_with("\nDONE s1 Oui.")
    if reply.lower_ascii().contains("oui") {
      move_clock(1h)
      expect send("after", "NEXT") == "LISTEN s1 words=1 due=1 new=0"
    }
  })
}
