// Those who take part in moving numbers.

// A short name that suits a URL, such as "north-tel" or "lift-2".
pub type Slug = Text where is_slug(it), "must be 1 to 40 lower-case letters, digits and hyphens"

fn is_slug(text: Str) -> Bool {
  1 <= text.size <= 40 and text.bytes.all(byte => byte is 'a'..='z' | '0'..='9' | '-')
}

pub type Name = Text where not it.is_blank() and it.size <= 200, "must be 1 to 200 bytes of text"

pub type CarrierId = Slug
pub data Carrier { name: Name }
