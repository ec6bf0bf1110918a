// What the server does to its data as it starts. The other tests of main are in scenes/.
import server/scenarios { send_sigterm, start }
import ./corrections { Correction }
import ./scenes/client { log_in, send }
import ./scenes/setups { with_ann_listening_to }
import ./sentences { Sentence }
import ./state { Exercise }

with scenarios

test "a text that an earlier build left unanswered under a reused id is withdrawn at the start" {
  with saved_state.Store = database.open_in("data") {
    database.change(rules.no_caller(), (state, _) => {
      (was, is_now) = (Sentence.parse("Il dort."), Sentence.parse("Nous chantons."))
      state.sentences.put(("fr", "s1"), is_now)
      state.exercises.put(("ann", "fr"), Exercise { id: "s1", sentence: was })
      state.exercises.put(("bo", "fr"), Exercise { id: "s1", sentence: is_now })
      state.exercises.put(("cy", "fr"), Exercise { id: "s2", sentence: was })
      answered = Exercise { id: "s1", sentence: was, correction: Correction([]) }
      state.exercises.put(("di", "fr"), answered)
    })

    withdraw_texts_under_reused_ids()
    expect database.state().exercises.all().keys().map(key => key.0) == ["bo", "cy", "di"]
  }
}

test "a server that starts on such data refuses the answer, and then offers the course's text" {
  with_ann_listening_to("Il dort.", token => {
    send_sigterm()
    with saved_state.Store = database.open_in("data") {
      database.change(rules.no_caller(), (state, _) => {
        state.sentences.put(("fr", "s1"), Sentence.parse("Nous chantons."))
      })
    }

    start([])
    log_in("after", "ann", token)
    expect send("after", "ANSWER s1 nous chantons") == "ERR stale"
    expect send("after", "NEXT") == "LISTEN s1 words=2 due=0 new=2"
  })
}
