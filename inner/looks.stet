// Says which texts look the same to a reader.

import unicode

// Returns a key that's equal for two texts if they differ only in invisible characters, in spaces
// at either end, or in how an accent is encoded. It's for comparing, and is never shown.
pub fn look_of(text: Str) -> Text {
  // The invisible characters go first, since one may hide a space or part an accent from its
  // letter.
  var visible = ""
  for char in text.chars {
    if not is_invisible(char) { visible.push_char(char) }
  }

  unicode.nfc(unicode.trim(visible))
}

fn is_invisible(char: Char) -> Bool {
  unicode.is_default_ignorable(char) or (unicode.category(char) is :control and not char.is_space())
}
