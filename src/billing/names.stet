// The names that tie a contract to an inspection. All are compared exactly.

// A stray space would make two names differ that look the same, and cost someone a charge.
pub type Name = Text where is_name(it), "can't be empty, or begin or end with a space"

pub type ExchangeId = distinct Text
  where is_name(Str(it)), "can't be empty, or begin or end with a space"

// Identifies one return of a core. It isn't the serial number, since a unit that has been
// overhauled and sold again will come back again.
pub type CoreId = distinct Text
  where is_name(Str(it)), "can't be empty, or begin or end with a space"

fn is_name(text: Str) -> Bool { not text.is_empty() and text.trim().size == text.size }
