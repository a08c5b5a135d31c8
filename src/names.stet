// The texts that callers choose, with their limits.

const id_characters = ascii_set_where(c => c is 'a'..='z' | 'A'..='Z' | '0'..='9' | '-' | '_' | '.')

// The shop's own name for an order, a product, an offer or a policy. It's safe in a path.
pub type Id = Text where is_id(it), "must be 1 to 64 letters, digits, dots, dashes or underscores"

fn is_id(text: Str) -> Bool {
  1 <= text.size <= 64 and text.bytes.all(c => id_characters.has(c))
}

// A few words for people to read, such as a product's name.
pub type Title = Text where 1 <= it.size <= 200
