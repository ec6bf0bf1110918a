// These tests run the real main on a simulated network, disk and clock.
import tasks
import server/scenarios { checkpoint, move_clock, send_sigterm, wait, write_bytes }
import ./corrections { Correction }
import ./sentences { Sentence }
import ./state { Exercise }

with scenarios

test "a text that an earlier build left unanswered under a reused id is withdrawn at the start" {
  with saved_state.Store = database.open_in("data") {
    database.change(rules.no_caller(), (state, _) => {
      (was, is_now) = (Sentence.parse("Il dort."), Sentence.parse("Nous chantons."))
      state.sentences.put(("fr", "s1"), is_now)
      state.exercises.put(("ann", "fr"), Exercise { id: "s1", sentence: was })
      state.exercises.put(("bo", "fr"), Exercise { id: "s1", sentence: is_now })
      state.exercises.put(("cy", "fr"), Exercise { id: "s2", sentence: was })
      answered = Exercise { id: "s1", sentence: was, correction: Correction([]) }
      state.exercises.put(("di", "fr"), answered)
    })

    mend_old_data()
    expect database.state().exercises.all().keys().map(key => key.0) == ["bo", "cy", "di"]
  }
}
