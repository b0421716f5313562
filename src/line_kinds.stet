// The kinds of line in a school's files, and the fields that each may have.
import ./records { Record }

// A line would still be read if one of its optional fields were taken for a name, so those are
// refused after a comma. A pin needs just one of its fields, but has no list of names to hide it.
table Kind | needed: List<Str>       | optional: List<Str> {
  day      | ["periods"]             | []
  room     | ["seats"]               | ["has", "away"]
  teacher  | []                      | ["away"]
  class    | ["students"]            | []
  course   | ["teacher", "students"] | []
  lessons  | []                      | ["singles", "doubles", "needs", "seats"]
  block    | ["electives"]           | []
  pin      | ["at", "in"]            | []
}

// Fails if the line is of no known kind, or has a comma where a semicolon should be.
pub fn check_outline(record: Record) { record.refuse_as_names(kind_of(record).optional) }

// Fails if the line has a field that its kind doesn't.
pub fn check_fields(record: Record) {
  kind = kind_of(record)
  record.allow_only(kind.needed + kind.optional)
}

fn kind_of(record: Record) -> Kind {
  Kind.from_name(record.kind) else {
    kinds = Kind.all.map(kind => kind.name).join(", ")
    fail record.error("a line can't begin with \"{record.kind}\", only with {kinds}")
  }
}
