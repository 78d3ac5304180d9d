// Which names a new shot can have.
pub module

import server/account
import ./xml_chars

// A name has to read back as one word of a session's line, and not as an option. It also has to fit
// in an export.
pub type NewName = Text
  where is_one_word(it) and xml_chars.can_hold(it),
    "has to be one printable word, with no dash at its start"

// The same words, for an import's refusal. A `where` can't take its message from a constant, so a
// test keeps the two alike.
pub const rule = "one printable word, with no dash at its start"

// An invisible character would let two shots be listed alike, as it would two users. So this
// borrows the test for a user's name, which also allows the joiners that some scripts need.
fn is_one_word(name: Str) -> Bool {
  not name.is_empty()
    and not name.starts_with("-")
    and not name.chars.any(c => c.is_space() or c.is_unsafe_to_print())
    and account.is_visible_name(name)
}
