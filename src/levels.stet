// A stream's two lists of levels, and the rules for their names.
import unicode

pub type Side = detail | rate

pub const max_levels = 8

// A place in one of a stream's lists. The first is 0, and is the best.
pub type Level = u8 where it < max_levels

pub const max_name_columns = 10

pub type LevelName = Text where flaw_in_name(it) is none

// Best first. A name is only a label.
pub type LevelNames = List<LevelName>
  where 1 <= it.size <= max_levels and every later in 0..it.size {
    every earlier in 0..later {
      it[earlier] != it[later] and not is_same_name(it[earlier], it[later])
    }
  }

pub table NameFlaw | rule: Str {
  blank            | "can't be blank"
  control          | "can't have a control character"
  too_wide         | "can be at most ten columns wide"
}

pub fn flaw_in_name(name: Str) -> NameFlaw? {
  claim never panics
  claim terminates

  if name.chars.all(c => c.is_space() or unicode.is_default_ignorable(c)) { return :blank }
  if name.chars.any(c => c.is_unsafe_to_print()) { return :control }
  columns = unicode.display_width(name)
  if columns == 0 { :blank } else if columns > max_name_columns { :too_wide } else { none }
}

pub fn is_taken(names: [LevelName], name: Str) -> Bool {
  names.any(other => is_same_name(other, name))
}

// Spaces around a name, and how its accents are encoded, don't make it different.
pub fn is_same_name(one: Str, other: Str) -> Bool {
  claim never panics
  claim terminates

  unicode.nfc(unicode.trim(one)) == unicode.nfc(unicode.trim(other))
}
