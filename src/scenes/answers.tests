// ANSWER and FIX: their marks, and that an answer counts once.
import tasks
import server/scenarios
import ./client { enroll, levels, log_in, send }
import ./setups { with_ann_listening_to, with_server }

with scenarios

test "the word between two that trade places is right, in an ANSWER or a FIX" {
  with_ann_listening_to("Un film noir et blanc.", _ => {
    attempt = each("ANSWER s1 un film blanc et noir", "ANSWER s1 un film\nFIX s1 blanc et noir")
    expect send("ann", attempt).lines().last_items(4) == [
      "WORD 3 swapped noir",
      "WORD 4 right et",
      "WORD 5 swapped blanc",
      "GAP s1 at=3 words=1 tries=3 Un film [___] et ___.",
    ]
    expect levels("ann") == "et:{if attempt.contains("FIX") { 0 } else { 1 }} film:1 un:1"
  })
}

test "the word between two that trade places is right after an omission too" {
  with_ann_listening_to("Paul a vu Marie.", _ => {
    expect send("ann", "ANSWER s1 marie vu paul").lines() == [
      "WORD 1 swapped paul",
      "WORD 2 missed",
      "WORD 3 right vu",
      "WORD 4 swapped marie",
      "GAP s1 at=1 words=2 tries=3 [___ ___] vu ___.",
    ]
  })
}

test "a FIX with more words than the brackets hold is refused, and uses no try" {
  with_ann_listening_to("Le chat voit le chien.", _ => {
    gap = "GAP s1 at=4 words=1 tries=3 Le chat voit [___] chien."
    expect send("ann", "ANSWER s1 le chat voit la chien").ends_with("\n{gap}")
    for text in ["le chat voit la chien", "le chat voit le chien", "le la", "le la les un une"] {
      expect send("ann", "FIX s1 {text}") == "ERR long"
    }

    expect send("ann", "FIX s2 le la") == "ERR stale"
    expect send("ann", "NEXT") == gap

    expect send("ann", "SHOW s1") == "COPY s1 at=4 words=1 Le chat voit [le] chien."
    expect send("ann", "FIX s1 le chien") == "ERR long"
    expect send("ann", "FIX s1 le") == "WORD 4 right le\nDONE s1 Le chat voit le chien."
    expect send("ann", "FIX s1 le la") == "ERR stale"
  })
}

test "a FIX that's sent again lands on the next gap, and uses a try there" {
  with_ann_listening_to("Le chat noir dort.", _ => {
    _ = send("ann", "ANSWER s1 le cha noir dor\nFIX s1 chat")
    expect send("ann", "FIX s1 chat").lines()
      == ["WORD 4 missed", "EXTRA chat", "GAP s1 at=4 words=1 tries=2 Le chat noir [___]."]
  })
}

test "an answer that two devices send at once is graded once" {
  with_server(() => {
    expect send("staff", "ADD fr s1 Oui.") == "OK"
    (token, devices) = (enroll("ann"), ["phone", "tablet"])
    for device in devices { log_in(device, "ann", token) }
    simulate(only: [], () => {
      prompts = tasks.map(devices, device => send(device, "NEXT"))
      expect prompts.all(prompt => prompt == "LISTEN s1 words=1 due=0 new=1")
      replies = tasks.map(devices, device => send(device, "ANSWER s1 oui"))
      expect replies.sorted() == ["ERR stale", "WORD 1 right oui\nDONE s1 Oui."]
    })
  })
}

// This runs many times, with a crash, a power loss or a bad disk at each step in turn.
test "whatever fails, an answer is saved whole or not at all, and a confirmed one is kept" {
  with_server(() => {
    expect send("staff", "ADD fr s1 Il pleut.") == "OK"
    token = enroll("ann")
    log_in("before", "ann", token)
    _ = send("before", "NEXT")
    reply = simulate(() => send("before", "ANSWER s1 il"))

    log_in("after", "ann", token)
    (status, prompt) = (send("after", "STATUS"), send("after", "NEXT"))
    was_saved = status.starts_with("OK words=2 ") and prompt.starts_with("GAP s1 at=2 ")
    was_dropped = status.starts_with("OK words=0 ") and prompt.starts_with("LISTEN s1 ")
    expect was_saved or (was_dropped and not reply.contains("WORD"))
    expect send("after", "TODAY")
      .starts_with(if was_saved { "OK new=2 sentences=1 " } else { "OK new=0 sentences=0" })
  })
}
