// The names that staff choose. None can hold a space, so each is one word of a request or a reply.

pub type Name = Text where is_name(it)
pub type Course = Name
pub type SentenceId = Name

fn is_name(text: Str) -> Bool {
  1 <= text.size <= 64 and text.bytes.all(c => c is 'a'..='z' | '0'..='9' | '-' | '_' | '.')
}
