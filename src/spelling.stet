// Comparing names that people type.
import unicode

// Two names have the same key if they differ only in case, in spacing, in characters that can't be
// seen, or in how a letter or an apostrophe was typed.
pub fn key_of(name: Str) -> Text {
  var visible = ""
  for character in unicode.nfkc(name).chars {
    if unicode.is_default_ignorable(character) { continue }
    visible.push_char(if character is '‘' | '’' { '\'' } else { character })
  }

  unicode.name_key(unicode.words(visible).join(" "))
}
