// Says which texts look the same to a reader.

import unicode

// Returns a key that's equal for two texts if they differ only in invisible characters, in spaces
// at either end, or in how an accent is encoded. It's for comparing, and is never shown.
pub fn look_of(text: Str) -> Text {
  // Most labels are plain ASCII, and need no tables.
  if text.bytes.all(byte => byte is ' '..='~') { return text.trim() }

  // The invisible characters go first, since one may hide a space or part an accent from its
  // letter.
  visible = unicode.split_where(text, is_invisible).join("")
  unicode.nfc(unicode.trim(visible))
}

fn is_invisible(char: Char) -> Bool {
  unicode.is_default_ignorable(char) or (unicode.category(char) is :control and not char.is_space())
}
