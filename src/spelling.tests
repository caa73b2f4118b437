// These ask the rules that run on every change, so they cover any way of saving a name.
import ./state { broken_rule, listing_key, school_named }

// A piece of a name, with ways to type it that a reader takes for the same.
table Piece  | spellings: List<Text> {
  f          | ["f", "F", "ｆ", "f\u{ad}", "\u{200b}f"]
  e          | ["e", "E", "e\u{200e}"]
  accented   | ["é", "É", "e\u{301}", "e\u{200b}\u{301}"]
  two_words  | ["a b", "a  b", "a\u{a0}b", "a\tb", "a \u{200b} b", "A\u{3000}B", "ab", "a\u{2800}b"]
  apostrophe | ["'", "’", "‘", "´", "`", "ʼ", "＇", "\u{ff40}", "\u{1ffd}", " ´ "]
}

fn spelled(pieces: [(Piece, u8)]) -> Text {
  typed = pieces.map(((piece, way)) => piece.spellings[Int(way) % piece.spellings.size])
  "School {typed.join("")}"
}

type Spelling = List<(Piece, u8)> where it.size <= 8

test "two names are one school just when they read the same" (one: Spelling, other: Spelling) {
  keys = [one, one.map(((piece, _)) => (piece, u8(0))), other].map(
    it => listing_key(school_named(spelled(it), :waiting).details)
  )
  expect keys[0] == keys[1]
  expect (keys[0] == keys[2]) == (one.map(it => it.0) == other.map(it => it.0))
}

// Every character that has one of these Unicode properties.
fn characters_with(properties: [Str]) -> List<Char> {
  var found = List<Char>()
  for property in properties {
    ranges = unicode.property_ranges(property) else panic("there's no such property")
    for range in ranges.chunks(2) {
      for code in range[0]..=range[1] { found.push(Char.of(code) else continue) }
    }
  }

  found
}

const unreadable = "a new name can be read as it's written"

// The rules that are broken by giving this name to a person, to a new school and to a listed one.
fn broken_by_name(name: Str) -> List<Text?> {
  named = school_named(name, :waiting)
  [
    broken_rule(:manager, db => db.names.put("bo", name)),
    broken_rule(:manager, db => db.schools.put("new", named)),
    broken_rule(:manager, db => db.schools.put("oak", named)),
  ]
}

test "no character that's blank or invisible makes another name, or is a name by itself" {
  for blank in characters_with(["White_Space", "Default_Ignorable_Code_Point", "Cc"])
      + ['\u{2800}'] {
    expect key_of("{blank}a{blank}nn{blank}") == key_of("ann")
    expect broken_by_name("\u{2800}{blank}").all(rule => rule == unreadable)
  }
}

test "no new name has a control character, or one that changes the text's direction" {
  for character in characters_with(["Cc", "Bidi_Control"]) {
    expect broken_by_name("Ye{character}w").all(rule => rule == unreadable)
  }

  for name in ["Zoë O'Neil", "בית ספר", "نیک\u{200c}نام", "⠁⠝⠝\u{2800}⠅", "盲学校"] {
    expect broken_by_name(name).all(rule => rule is none)
  }
}
