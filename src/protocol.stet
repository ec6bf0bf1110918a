// Parses a line into a request. README.md lists the commands.
import ./attempts { Attempt }
import ./commands { Command }
import ./names { Course, Name, SentenceId }
import ./plans { NewWordLimit, Plan, SentenceLimit, StartTime }
import ./rejection { Rejection }
import ./sentences { Sentence }
import ./state { Allowance }

// A connection's first line.
pub type Greeting = staff(token: Text) | learner(name: Name, token: Text, course: Course)

pub type StaffRequest =
  | add(course: Course, id: SentenceId, sentence: Sentence)
  | edit_text(course: Course, id: SentenceId, sentence: Sentence)
  | remove(course: Course, id: SentenceId)
  | enroll(Name)

// NEXT only becomes a command once a sentence has been proposed, and an attempt once it's fitted.
pub type LearnerRequest = next | status | today | attempt(Attempt) | command(Command)

pub fn parse_greeting(line: [u8]) -> Greeting {
  match as_text(line).words().list() {
    ["STAFF", token] => :staff(token)
    ["LOGIN", name, token, course] => :learner(parse_name(name), token, parse_name(course))
    else => fail Rejection.denied
  }
}

pub fn parse_staff_request(line: [u8]) -> StaffRequest {
  (command, arguments) = first_word(as_text(line))
  match command {
    "ADD" => {
      (course, id, sentence) = parse_sentence(arguments)
      :add(course, id, sentence)
    }
    "EDIT" => {
      (course, id, sentence) = parse_sentence(arguments)
      :edit_text(course, id, sentence)
    }
    "REMOVE" => {
      (course, id) = first_word(arguments)
      :remove(parse_name(course), parse_name(id))
    }
    "ENROLL" => :enroll(parse_name(arguments))
    else => fail Rejection.unknown
  }
}

pub fn parse_learner_request(line: [u8]) -> LearnerRequest {
  (command, arguments) = first_word(as_text(line))
  match command {
    "NEXT" => if arguments.is_empty() { :next } else { fail Rejection.bad }
    "STATUS" => if arguments.is_empty() { :status } else { fail Rejection.bad }
    "TODAY" => if arguments.is_empty() { :today } else { fail Rejection.bad }
    "ANSWER" => :attempt(parse_attempt(:answer, arguments))
    "FIX" => :attempt(parse_attempt(:fix, arguments))
    "ALLOW" => :command(:allow(parse_allowance(arguments)))
    "PLAN" => :command(:plan(if arguments == "off" { none } else { parse_plan(arguments) }))
    "SHOW" => :command(:show(parse_name(arguments)))
    "SKIP" => :command(:skip(parse_name(arguments)))
    "WORDS" => :command(:words(arguments))
    else => fail Rejection.unknown
  }
}

fn as_text(line: [u8]) -> Str { line.utf8() else fail Rejection.unknown }

// Returns the first word, and all that follows it.
fn first_word(text: Str) -> (Str, Str) {
  (word, rest) = text.trim().cut(' ')
  (word, (rest else "").trim())
}

fn parse_name(word: Str) -> Name { Name.of(word) else fail Rejection.bad }

fn parse_sentence(arguments: Str) -> (Course, SentenceId, Sentence) {
  (course, rest) = first_word(arguments)
  (id, text) = first_word(rest)
  (parse_name(course), parse_name(id), Sentence.parse(text))
}

fn parse_attempt(kind: attempts.Kind, arguments: Str) -> Attempt {
  (id, text) = first_word(arguments)
  Attempt { kind, id: parse_name(id), typed: sentences.parse_attempt(text) }
}

fn parse_allowance(word: Str) -> Allowance {
  Allowance.of(parse_number(word)) else fail Rejection.bad
}

fn parse_plan(arguments: Str) -> Plan {
  (new_words, rest) = first_word(arguments)
  (sentence_count, starts) = first_word(rest)
  Plan {
    new_words: NewWordLimit.of(parse_number(new_words)) else fail Rejection.bad,
    sentences: SentenceLimit.of(parse_number(sentence_count)) else fail Rejection.bad,
    starts: parse_start_time(starts),
  }
}

fn parse_start_time(word: Str) -> StartTime {
  [hh, mm] = word.split(':').list() else fail Rejection.bad
  (hour, minute) = (parse_number(hh), parse_number(mm))
  if hh.size != 2 or mm.size != 2 or hour > 23 or minute > 59 { fail Rejection.bad }
  60 * hour + minute
}

fn parse_number(word: Str) -> Int { word.parse_digits(10) else fail Rejection.bad }
