// The kinds of value that the library holds. Each is checked as it's read from a request or a CAD
// sheet. A constant such as `angle_rule` is what a CAD sheet's problem says of a bad one.
import json { Json }
import sql { Row }
import unicode

pub type Millimeters = Decimal(3)

// A position along one axis of the cell, within a kilometer of its origin. The z axis points up.
pub type Coordinate = Millimeters where -1_000_000 <= it <= 1_000_000
pub const coordinate_rule: Str = "must be from -1000000 to 1000000"

pub type Degrees = Decimal(3)
pub type Angle = Degrees where -360 <= it <= 360
pub const angle_rule: Str = "must be from -360 to 360"

pub type Wrist = no_flip | flip
pub Wrist is Json
pub Wrist is Row
pub const wrist_rule: Str = "must be flip or no_flip"

// The name of a fixture, a process, a selection or an account. Sheets have names as they are, so
// the rule for the first character is what stops a spreadsheet from running one as a formula, as
// long as it splits the rows at their commas.
pub type Name = Text
  where is_name(it),
    "must be 1 to 100 printable characters, begin with a letter or a digit, and not end with a space"

// A type's message can't be a constant, so this takes Name's from the refusal of an empty one.
pub const name_rule: Text = refusal_of_an_empty_name()

fn refusal_of_an_empty_name() -> Text {
  _ = json.decode<Name>(`""`) catch e { return "{e.reason}" }
  panic("a name can't be empty")
}

// The server refuses a path with such a part, so no route could show or delete that fixture.
pub type FixtureName = Name
  where not has_dots_as_a_part(it), "can't have . or .. as a whole part of it"

// A seam's weld number on the drawing, or "" if it has none.
pub type Label = Text
  where it.is_empty() or is_name(it),
    "must be empty, or 1 to 100 printable characters that begin with a letter or a digit and don't end with a space"

fn is_name(text: Str) -> Bool {
  chars = text.char_list()
  first = chars.first() else return false
  chars.size <= 100
    and (unicode.is_letter(first) or unicode.is_digit(first))
    and chars.all(c => unicode.is_printable(c))
    and unicode.trim(text) == text
}

const separators = ascii_set(`/\;`)

fn has_dots_as_a_part(name: Str) -> Bool {
  name.split_in(separators).any(part => part is "." | "..")
}

expect is_name(each("F12", "mig/mag", "Träger 7, \"left\"", "7".repeat(100)))
expect not is_name(each("", " F12", "F12 ", "=1+1", "-F", "@F", "+F", "F\n12", "7".repeat(101)))
