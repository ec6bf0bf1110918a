// Why a request was rejected. The client gets "ERR" and the case's name.
pub type Rejection =
  | unknown  // There's no such command for this kind of client.
  | denied   // The client hasn't signed in with a valid token.
  | busy     // The server can't do this just now.
  | bad      // An argument is missing, malformed or out of range.
  | long     // A sentence or an attempt is over its limit, or a FIX outgrows its brackets.
  | missing  // There's no such course or sentence.
  | stale    // That sentence isn't open, is at another stage, or has no room in the learner's day.
  | exists   // The course has another sentence with that id.
  | full     // The course has no room for another sentence.

// A client that isn't signed in, or may be speaking another protocol, gets no further request.
pub fn Rejection.ends_connection(self) -> Bool { self is :unknown | :denied }
