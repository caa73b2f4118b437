// Comparing names that people type.
import unicode

// Two names have the same key if they differ only in case, in spaces, in characters that can't be
// seen, or in how a letter or an apostrophe was typed.
pub fn key_of(name: Str) -> Text {
  // NFKC would make ´ into a space and an accent, so it's replaced first.
  plain = unicode.nfkc(unicode.nfc(name).replace("´", "'"))
  var visible = ""
  for character in plain.chars {
    if is_blank(character) { continue }
    visible.push_char(if character is '‘' | '’' | '`' | 'ʼ' { '\'' } else { character })
  }

  unicode.name_key(visible)
}

// U+2800 is the blank braille cell.
fn is_blank(character: Char) -> Bool {
  character.is_space()
    or character == '\u{2800}'
    or unicode.is_default_ignorable(character)
    or unicode.category(character) is :control
}

// Why a name can't be taken, if there's a reason. This isn't a `where` on the names' types, since
// those that are already saved have to open.
pub fn flaw_in(name: Str) -> Str? {
  for character in name.chars {
    if unicode.category(character) is :control {
      return "That name has a control character in it, such as a tab. Type it again without one."
    }

    if changes_direction(character) {
      return "That name has a hidden character that changes the text's direction. Type it again without one."
    }
  }

  if key_of(name).is_empty() { "That name has nothing visible in it." } else { none }
}

fn changes_direction(character: Char) -> Bool {
  character is '\u{61c}' | '\u{200e}' | '\u{200f}' | '\u{202a}'..='\u{202e}'
    | '\u{2066}'..='\u{2069}'
}
