// The ways that a scene can begin. Those that enroll Ann give the scene her token.
import server/scenarios
import ../main
import ./client { enroll, go_to, log_in, send, staff_token }

// Starts the server with no data, and signs in on a connection named "staff".
pub fn with_server(scenario: fn()) {
  settings: List<Text> = ["--listen", "127.0.0.1:8090", "STAFF_TOKENS=eve:{staff_token}"]
  scenarios.run(main.main, settings: settings.map(setting => setting[..]), () => {
    expect send("staff", "STAFF {staff_token}") == "OK"
    scenario()
  })
}

// The course "fr" has these texts as s1, s2 and so on. Ann has signed in on a connection named
// "ann", and has sent nothing else. It's 1 March at 10:00.
pub fn with_ann_new_to(texts: [Str], scenario: fn(Str)) {
  with_server(() => {
    for i, text in texts { expect send("staff", "ADD fr s{i + 1} {text}") == "OK" }
    token = enroll("ann")
    log_in("ann", "ann", token)
    go_to("01T10:00:00")
    scenario(token)
  })
}

// In this order, they bring 2, 2 and 3 new words.
pub const three_sentences: [Str] = ["Il dort.", "Il mange bien.", "Le chat noir dort."]

// Ann has been given `text`, which is s1, and allows any number of new words.
pub fn with_ann_listening_to(text: Str, scenario: fn(Str)) {
  with_ann_new_to([text], token => {
    expect send("ann", "ALLOW 50\nNEXT").starts_with("OK\nLISTEN s1 ")
    scenario(token)
  })
}

// Ann finishes s1 and leaves s2 unanswered, as an app does when it's told that nothing is due.
pub fn with_s2_left_open(scenario: fn(Str)) {
  with_ann_new_to(["Il pleut.", "Bonjour Marie."], token => {
    expect send("ann", "NEXT\nANSWER s1 il pleut").ends_with("\nDONE s1 Il pleut.")
    expect send("ann", "NEXT") == "LISTEN s2 words=2 due=0 new=2"
    scenario(token)
  })
}

// Courses a and b both have `text` as s1. Ann studies each on a connection with the course's name.
pub fn with_two_courses(text: Str, scenario: fn(Str)) {
  with_server(() => {
    token = enroll("ann")
    for course in ["a", "b"] {
      expect send("staff", "ADD {course} s1 {text}") == "OK"
      log_in(course, "ann", token, course)
    }

    scenario(token)
  })
}
