// The characters that XML 1.0 allows.

pub fn can_hold(text: Str) -> Bool { text.chars.all(is_allowed) }

pub fn is_allowed(c: Char) -> Bool {
  c is '\t' | '\n' | '\r' | ' '..='\u{fffd}' | '\u{10000}'..='\u{10ffff}'
}
