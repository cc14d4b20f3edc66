// The names that the user gives to charges, taxes, invoices and states.
import unicode

pub type Name = Text where is_name(it), "must be one line of text that isn't blank"

pub fn is_name(text: Str) -> Bool {
  not unicode.trim(text).is_empty() and text.chars.all(char => not char.is_unsafe_to_print())
}

pub fn read_name(typed: Str) -> Name? { Name.of(Text(unicode.trim(typed))) }

pub fn is_same_name(a: Str, b: Str) -> Bool { unicode.name_key(a) == unicode.name_key(b) }

// Whether a reader could tell all of these names apart.
pub spec fn are_distinct(names: [Name]) -> Bool {
  names.all_distinct(name => unicode.name_key(name))
}

// Returns a name that a reader couldn't tell from an earlier one.
pub fn first_repeat(names: [Name]) -> Name? {
  claim (result is none) == are_distinct(names)

  var seen = Set<Text>()
  for name in names {
    if not seen.add(unicode.name_key(name)) { return name }
  }

  none
}

expect read_name(" São Paulo ") == "São Paulo"
expect read_name(each("", "  ", "two\nlines", "\x1b[2J")) is none
expect first_repeat(["ICMS", "IPI", "icms"]) == "icms"
expect first_repeat(["ICMS", "IPI"]) is none
