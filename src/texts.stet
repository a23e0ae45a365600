// The kinds of text that several routes accept.

// What's stamped on a bar, a seal or a compartment's door. Each has just one spelling, so a used
// seal or a stored bar can't pass as another by its case or its spaces.
pub type Mark = Text
  where 1 <= it.size <= 40 and it.bytes.all(c => c is 'A'..='Z' | '0'..='9' | '-' | '.' | '/'),
    "must be 1 to 40 capital letters, digits, hyphens, dots or slashes"

// An account's or a depositor's.
pub type Name = Text
  where not it.is_blank() and it.char_count() <= 100, "must be 1 to 100 characters, and not blank"

// Why a bar is disputed or corrected, or how its dispute was resolved.
pub type Explanation = Text
  where not it.is_blank() and it.char_count() <= 2_000,
    "must be 1 to 2000 characters, and not blank"
