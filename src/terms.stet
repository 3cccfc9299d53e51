// The values that callers send, with their limits.

// A sponsor's name or a prize's id. These go in paths and in the log.
pub type Name = Text where is_name(it), "must be 1 to 64 letters, digits, hyphens or underscores"

fn is_name(text: Str) -> Bool {
  1 <= text.size <= 64 and text.bytes.all(c => c is 'a'..='z' | 'A'..='Z' | '0'..='9' | '-' | '_')
}

// Money, in its currency's smallest unit, such as cents.
pub type Amount = Int where 1 <= it <= 1_000_000_000_000
