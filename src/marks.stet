// What's stamped on a bar, a seal or a compartment's door. Each has just one spelling, so a used
// seal or a stored bar can't pass as another by its case or its spaces.
pub type Mark = Text
  where 1 <= it.size <= 40 and it.bytes.all(c => c is 'A'..='Z' | '0'..='9' | '-' | '.' | '/'),
    "must be 1 to 40 capital letters, digits, hyphens, dots or slashes"
