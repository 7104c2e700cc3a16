// The names in the input files, which are matched exactly.
import unicode

// A space at either end is hard to see, and would keep a name from matching the one in a rule.
pub type Trimmed = Text where unicode.trim(it).size == it.size, "can't begin or end with a space"

pub type Name = Trimmed where not it.is_empty(), "can't be empty"

// Whether these are two names that differ only in the case of A to Z.
pub spec fn differ_in_case(a: Str, b: Str) -> Bool { a != b and a.lower_ascii() == b.lower_ascii() }
