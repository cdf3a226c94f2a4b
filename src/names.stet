// The words that clients choose. Each is checked once, where it's read from a request or the disk.

// The name of a family, a parameter, a strategy or a worker.
pub type Name = Text where is_name(it)

fn is_name(text: Str) -> Bool {
  1 <= text.size <= 64
    and text.bytes.all(c => c is 'a'..='z' | 'A'..='Z' | '0'..='9' | '-' | '_' | '.')
}

// The server chooses this one, and it can't be guessed.
pub type AttemptId = Text

// Whatever a worker wants kept with its report, such as where it put a certificate. People will
// print it on their terminals.
pub type Note = Text where not it.chars.any(c => c.is_unsafe_to_print())
