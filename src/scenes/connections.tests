// Signing in, what ends a connection, and keeping learners apart.
import tasks
import server/scenarios { checkpoint, move_clock, send_sigterm, wait, write_bytes }
import ./client { enroll, levels, log_in, send, send_last, staff_token }
import ./setups { with_ann_listening_to, with_server }

with scenarios

test "a learner signs in with their own token, to a course that exists, and isn't staff" {
  with_server(() => {
    expect send("staff", "ADD fr s1 Un.") == "OK"
    (ann, bo) = (enroll("ann"), enroll("bo"))
    expect send_last("a", "LOGIN ann {bo} fr") == "ERR denied"
    expect send_last("b", "LOGIN cy {bo} fr") == "ERR denied"
    expect send_last("c", "LOGIN ann {ann} de") == "ERR missing"
    expect send_last("d", "STAFF {ann}") == "ERR denied"
    expect send_last("e", "LOGIN ann {ann} fr\nENROLL bo") == "OK\nERR unknown"

    log_in("ann", "ann", ann)
    for allowance in ["0", "50"] { expect send("ann", "ALLOW {allowance}") == "OK" }
    for allowance in ["", "-1", "51"] { expect send("ann", "ALLOW {allowance}") == "ERR bad" }
  })
}

test "a new token shuts out a connection that used the old one" {
  with_server(() => {
    expect send("staff", "ADD fr s1 Un.") == "OK"
    log_in("stolen", "ann", enroll("ann"))
    log_in("ann", "ann", enroll("ann"))
    expect send_last("stolen", "ALLOW 9") == "ERR denied"
    expect send("ann", "ALLOW 9") == "OK"
  })
}

test "a learner who is enrolled again keeps their settings, counts, levels and open sentence" {
  with_ann_listening_to("Il dort.", _ => {
    _ = send("ann", "ALLOW 7\nPLAN 5 2 03:00\nANSWER s1 il")
    log_in("again", "ann", enroll("ann"))
    expect send("again", "STATUS").starts_with("OK words=2 due=0 allowance=7 ")
    expect send("again", "TODAY").starts_with("OK new=2/5 sentences=1/2 starts=03:00 ")
    expect send("again", "NEXT") == "GAP s1 at=2 words=1 tries=3 Il [___]."
    expect levels("again") == "il:1"
  })
}

test "nothing runs after a wrong token, a line that isn't a command, or one that's too long" {
  with_server(() => {
    expect send_last("a", "ADD fr s1 Un.\nADD fr s1 Un.") == "ERR denied"
    expect send_last("b", "STAFF wrong\nADD fr s1 Un.") == "ERR denied"
    expect send_last("c", "STAFF {staff_token}\nHELLO\nADD fr s1 Un.") == "OK\nERR unknown"
    expect send_last("d", "{"x".repeat(3_000)}\nADD fr s1 Un.") == "ERR long"
    expect send("staff", "ADD fr s1 Deux.") == "OK"
  })
}

test "a request may end in CR LF, but takes no stray argument and has to be UTF-8" {
  with_ann_listening_to("Il dort.", _ => {
    expect send("ann", "NEXT x\nSTATUS x") == "ERR bad\nERR bad"
    expect send("ann", "NEXT\r") == "LISTEN s1 words=2 due=0 new=2"
    reply = write_bytes("ann", concat(["ANSWER s1 il ", [0xff], "\n"]), 10s)
    expect reply.bytes().utf8_lossy() == "ERR unknown\n" and reply.is_closed()
  })
}

test "a client that doesn't sign in is dropped long before one that has" {
  with_server(() => {
    expect not write_bytes("silent", "", 1s).is_closed()
    wait(1m)
    expect write_bytes("silent", "", 1s).is_closed()
    expect send("staff", "ADD fr s1 Un.") == "OK"
  })
}

test "a shutdown doesn't wait for an idle client" {
  with_server(() => {
    since = checkpoint()
    send_sigterm()
    expect since.exit_codes() == [0]
    expect checkpoint().at - since.at < 1_000
  })
}

test "each learner has their own schedule, whose words fall due as time passes" {
  with_server(() => {
    expect send("staff", "ADD fr s1 Il pleut.") == "OK"
    for name in ["ann", "bo"] { log_in(name, name, enroll(name)) }
    _ = send("ann", "NEXT\nANSWER s1 il pleu\nSKIP s1")
    expect send("bo", "STATUS\nWORDS") == "OK words=0 due=0 allowance=3\nOK"
    expect send("ann", "WORDS il").starts_with("CARD pleut level=0 due=")

    move_clock(24h)
    expect send("ann", "STATUS").starts_with("OK words=2 due=1 allowance=3 next=")
    expect send("ann", "NEXT") == "LISTEN s1 words=2 due=1 new=0"
    expect send("ann", "WORDS il") == "OK"
  })
}

test "a learner gets the same replies whatever another does at the same time" {
  with_server(() => {
    expect send("staff", "ADD fr s1 Il pleut.\nADD fr s2 Il neige fort.") == "OK\nOK"
    for name in ["ann", "anna"] { log_in(name, name, enroll(name)) }
    meddling = each(
      "STATUS",
      "ALLOW 0",
      "NEXT\nSKIP s1",
      "NEXT\nANSWER s1\nFIX s1 la",
      "NEXT\nANSWER s1 il\nSHOW s1\nFIX s1 pleut\nWORDS\nNEXT",
    )
    (_, reply) = simulate(
      only: [],
      () => tasks.all(() => send("anna", meddling), () => send("ann", "NEXT\nANSWER s1 pleut")),
    )
    expect reply.lines() == [
      "LISTEN s1 words=2 due=0 new=2",
      "WORD 1 missed",
      "WORD 2 right pleut",
      "GAP s1 at=1 words=1 tries=3 [___] pleut.",
    ]
    expect levels("ann") == "pleut:1"
    expect send("ann", "STATUS").starts_with("OK words=2 due=0 allowance=3 ")
    expect send("ann", "SKIP s2\nSKIP s1\nNEXT") == "ERR stale\nOK\nLISTEN s2 words=3 due=0 new=2"
  })
}
