// The names in the input files, which are matched exactly.
import unicode

// A space at either end is hard to see, and would keep a name from matching the one in a rule.
pub type Trimmed = Text where unicode.trim(it).size == it.size, "can't begin or end with a space"

pub type Name = Trimmed where not it.is_empty(), "can't be empty"

// Whether these are two names that differ only in the case of A to Z.
pub spec fn differ_in_case(a: Str, b: Str) -> Bool { a != b and a.lower_ascii() == b.lower_ascii() }

// Some names, grouped by how they're spelled in lower case.
pub type Spellings { groups: Map<Text, Set<Text>> }

pub spec fn Spellings.has(self, name: Str) -> Bool {
  @groups.get(name.lower_ascii()) is some(group) and group.has(name)
}

pub fn Spellings.of(names: Set<Text>) -> Spellings {
  claim every name in names { result.has(name) }

  var groups = Map<Text, Set<Text>>()
  for name in names { groups.get_or_insert(name.lower_ascii(), Set()).add(name) }
  Spellings { groups }
}

// Returns one of the names that differs from this one only in the case of A to Z, if any does.
pub fn Spellings.other_than(self, name: Str) -> Text? {
  claim every other: Text {
    if result is none and @has(other) { not differ_in_case(name, other) }
  }

  group = try @groups.get(name.lower_ascii())
  for other in group {
    if other != name { return other }
  }

  none
}
