// What the agencies publish. Everyone may read all of it.

// A short name that's used in paths and references, such as "birth-certificate".
pub type Slug = Text where is_slug(it), "must be 1 to 64 lower-case letters, digits or hyphens"

fn is_slug(text: Str) -> Bool {
  1 <= text.size <= 64 and text.bytes.all(byte => byte is 'a'..='z' | '0'..='9' | '-')
}

pub type Name = Text where it.size <= 200 and not it.is_blank(), "must be 1 to 200 bytes of text"

// A kind of document. It may be one that no agency issues, such as a utility bill.
pub data Document { name: Name }

pub data Agency { name: Name }
