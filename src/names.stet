// The words that clients choose. They're checked where they're read, so that none can break a line
// of a reply.

pub type JobName = Text where is_name(it)

// A job makes up a new one for each run, and sends it in both of that run's pings.
pub type RunId = Text where is_name(it)

fn is_name(text: Str) -> Bool {
  1 <= text.size <= 64
    and text.bytes.all(c => c is 'a'..='z' | 'A'..='Z' | '0'..='9' | '-' | '_' | '.' | ':')
}
