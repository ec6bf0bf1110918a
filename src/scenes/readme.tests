// The first study session that README.md shows.
import server/scenarios
import ./client { enroll, log_in, send }
import ./setups { with_server }

with scenarios

const session = """
  > NEXT
  NONE due=0 needs=7
  > ALLOW 7
  OK
  > NEXT
  LISTEN s1 words=7 due=0 new=7
  > ANSWER s1 le vieu noir chat a deja
  WORD 1 right le
  WORD 2 misspelled vieu
  WORD 3 swapped chat
  WORD 4 swapped noir
  WORD 5 right a
  WORD 6 accent deja
  WORD 7 missed
  GAP s1 at=2 words=3 tries=3 Le [___ ___ ___] a ___ ___.
  > FIX s1 vieux chat noir
  WORD 2 right vieux
  WORD 3 right chat
  WORD 4 right noir
  GAP s1 at=6 words=2 tries=3 Le vieux chat noir a [___ ___].
  > SHOW s1
  COPY s1 at=6 words=2 Le vieux chat noir a [déjà mangé].
  > FIX s1 déjà mangé
  WORD 6 right déjà
  WORD 7 right mangé
  DONE s1 Le vieux chat noir a déjà mangé.
  > NEXT
  NONE due=0
  """

test "README's first session goes as shown" {
  with_server(() => {
    expect send("staff", "ADD fr s1 Le vieux chat noir a déjà mangé.") == "OK"
    log_in("ann", "ann", enroll("ann"))
    requests = session.lines().filter_map(line => line.strip_prefix("> "))
    expect requests.map(request => "> {request}\n{send("ann", request)}").join("\n") == session
  })
}
