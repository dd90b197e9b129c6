// The names that tie a contract to an inspection. All are compared exactly.

import unicode

// A stray space would make two names differ that look the same, and cost someone a charge.
// Saved ledgers have these types, which refuse only ASCII spaces. `Book.of` refuses the others.
pub type Name = Text where is_name(it), "can't be empty, or begin or end with a space"

pub type ExchangeId = distinct Text
  where is_name(Str(it)), "can't be empty, or begin or end with a space"

// Identifies one return of a core. It isn't the serial number, since a unit that has been
// overhauled and sold again will come back again.
pub type CoreId = distinct Text
  where is_name(Str(it)), "can't be empty, or begin or end with a space"

// Credit notes are numbered through the ledger.
pub type NoteNumber = Int where it >= 1

fn is_name(text: Str) -> Bool { not text.is_empty() and text.trim().size == text.size }

// Pasted text often has a no-break space at one end, or a mark that takes up no room at all.
fn is_invisible(c: Char) -> Bool { is_space_or_control(c) or unicode.is_default_ignorable(c) }

// Saved ledgers depend on this, so it can't take in more.
pub fn is_space_or_control(c: Char) -> Bool {
  c.is_space() or unicode.category(c) is :format | :control
}

pub fn trim(name: Str) -> Str { unicode.trim_where(name, is_invisible) }

// An older ledger may have an id with an invisible character at one end, which a book can't. It has
// to match the book's id without that, or it would be billed again.
pub fn ExchangeId.trimmed(self) -> ExchangeId { ExchangeId.of(trim(Str(self))) else self }
pub fn CoreId.trimmed(self) -> CoreId { CoreId.of(trim(Str(self))) else self }

pub data StrayCharacter { name: Text, character: Char }

pub StrayCharacter is Shown {
  fn text(self) -> LogLine {
    code = Int(@character).hex(4).upper_ascii()
    "the name {@name} can't begin or end with a space or an invisible character (U+{code})"
  }
}

// Finds the first of these names that has an invisible character at either end.
pub fn first_stray(names: [Text]) -> StrayCharacter? {
  claim (result is none) == every name in names { trim(name) == name }

  name = try names.first_where(each => trim(each) != each)
  chars = name.char_list()
  StrayCharacter {
    name,
    character: if is_invisible(chars[0]) { chars[0] } else { chars[chars.size - 1] },
  }
}
