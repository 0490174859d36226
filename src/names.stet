// The names that the desk gives to reporters, lines and stations.

const name_bytes = ascii_set_where(c => c is 'a'..='z' | '0'..='9' | '-')

// A name has one spelling, and goes in a path as it is.
pub type Name = Text
  where 1 <= it.size <= 40 and it.bytes.all(c => name_bytes.has(c)),
    "must be 1 to 40 lower-case letters, digits or hyphens"

expect Name.of("wxyz-7") is not none
expect ["", "WXYZ", "a b", "a:b"].all(text => Name.of(text) is none)
