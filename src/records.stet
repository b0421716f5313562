// The syntax that all of the program's files share. Each line is one record:
//
//     room Lab 1, Lab 2; seats 28; has lab, gas
//
// Semicolons separate its fields. A field is a keyword and then some values, with commas between
// them. The first keyword is the record's kind, and its values are the names of what it describes.

// A file's name and what it holds.
pub data Source { name: Text, text: Text }

// A mistake in a file. `place` is the file's name and the line's number.
pub data InputError { place: Text, message: Text }

pub type Record { pub readonly place: Text, pub readonly kind: Text, fields: Map<Text, Text> }

// Skips blank lines, and comments, which are lines that begin with #. A field whose value is one of
// `known_names` is never taken for a note.
pub fn parse(source: Source, known_names: [Text] = []) -> List<Record> {
  var found = List<Record>()
  for index, line in source.text.trim_prefix("\u{FEFF}").lines() {
    place = "{source.name}:{index + 1}"

    // This comes first, or a comment would hide what an editor shows as the lines after it.
    if line.trim().char_list().any(is_line_break) {
      fail InputError { place, message: "the line has a line break in it that isn't LF or CR LF" }
    }

    if line.is_blank() or line.trim().starts_with("#") { continue }
    if line.split(';').any(field => has_note(field, known_names)) {
      fail InputError { place, message: "a comment needs a line of its own" }
    }

    found.push(parse_line(place, line))
  }

  found
}

fn is_line_break(c: Char) -> Bool { c is '\n'..='\r' | '\u{85}' | '\u{2028}' | '\u{2029}' }

// A note begins at a # that has a space or a tab before it, and no digit straight after it.
fn has_note(field: Str, known_names: [Text]) -> Bool {
  has_mark = any at in 1..field.size {
    field[at] == '#' and field[at - 1] is ' ' | '\t' and field.get(at + 1) is not some('0'..='9')
  }

  has_mark and not known_names.has(single_spaced(field).cut(' ').1 else "")
}

// Runs of spaces and tabs count as one space, so that a file can line up its columns.
pub fn single_spaced(text: Str) -> Text { text.words().list().join(" ") }

fn parse_line(place: Str, line: Str) -> Record {
  var record = Record { place, kind: "", fields: Map() }
  for field in line.split(';') {
    tidy = single_spaced(field)
    if tidy.char_list().any(c => c.is_unsafe_to_print()) {
      fail record.error("the line has a control character")
    }

    (keyword, values) = tidy.cut(' ')
    if keyword.is_empty() { fail record.error("a field is empty") }
    if record.fields.has(keyword) { fail record.error("\"{keyword}\" is given twice") }
    if record.fields.is_empty() { record.kind = keyword }
    record.fields[keyword] = values else fail record.error("\"{keyword}\" needs a value")
  }

  record
}

pub fn Record.error(self, message: Str) -> InputError { InputError { place: @place, message } }

// Fails if the record has any other field, so that a misspelled one isn't silently ignored.
pub fn Record.allow_only(self, keywords: [Str]) {
  for keyword, _ in @fields {
    if keyword != @kind and not keywords.has(keyword) {
      fail @error("a {@kind} line has no \"{keyword}\" field, only {keywords.join(", ")}")
    }
  }
}

// Fails if a name after a comma looks like one of these fields, which would otherwise be lost.
pub fn Record.refuse_as_names(self, keywords: [Str]) {
  for _, values in @fields {
    for name in values.split(',').list()[1..] {
      (word, rest) = name.trim().cut(' ')
      if rest is not none and keywords.has(word) {
        fail @error("\"{name.trim()}\" needs a semicolon before it, and not a comma")
      }
    }
  }
}

// What a record says, for claims. A field that's left out has no text and no names, and counts
// as 0.
pub spec fn Record.field(self, keyword: Str) -> [u8] { @fields.get(keyword) else "" }

pub spec fn names_in(text: [u8]) -> [List<u8>] {
  opaque
  text.parts(',').map(name => name.trim())
}

pub spec fn Record.listed(self, keyword: Str) -> [List<u8>] {
  opaque
  if @fields.has(keyword) { names_in(@field(keyword)) } else { [] }
}

pub spec fn Record.named(self) -> [List<u8>] { @listed(@kind) }

pub spec fn Record.amount(self, keyword: Str) -> Int {
  opaque
  value_of_digits(@field(keyword), 10)
}

pub fn Record.has(self, keyword: Str) -> Bool { @fields.has(keyword) }

// Returns all that follows the keyword of a field that has to be there.
pub fn Record.text(self, keyword: Str) -> Text {
  claim if succeeds { result == @field(keyword) }

  @fields.get(keyword) else fail @error("this {@kind} line needs the field \"{keyword}\"")
}

pub fn Record.split_values(self, text: Str) -> List<Text> {
  claim if succeeds { result == names_in(text) }

  values: List<Text> = text.split(',').map(value => "{value.trim()}")
  if values.any(value => value.is_empty()) { fail @error("a name is missing in \"{text.trim()}\"") }
  values
}

pub fn Record.values(self, keyword: Str) -> List<Text> {
  claim if succeeds { result == @listed(keyword) }

  @split_values(@text(keyword))
}

pub fn Record.optional_values(self, keyword: Str) -> List<Text> {
  claim if succeeds { result == @listed(keyword) }

  if @has(keyword) { @values(keyword) } else { [] }
}

pub fn Record.names(self) -> List<Text> { @values(@kind) }

pub fn Record.only_name(self) -> Text {
  [name] = @names() else fail @error("a {@kind} line takes just one name")
  name
}

pub fn Record.distinct_values(self, keyword: Str) -> List<Text> {
  claim if succeeds { result == @listed(keyword) }

  names = @values(keyword)
  for at, name in names {
    if names[..at].has(name) { fail @error("\"{name}\" is named twice") }
  }

  names
}

pub fn Record.number(self, keyword: Str) -> Size {
  claim if succeeds { result == @amount(keyword) }

  digits = @text(keyword)
  if digits.parse_digits(10) is some(number) and Size.of(number) is some(size) { return size }
  fail @error("\"{keyword}\" needs a whole number, and not \"{digits}\"")
}

pub fn Record.optional_number(self, keyword: Str) -> Size {
  claim if succeeds { result == @amount(keyword) }

  if @has(keyword) { @number(keyword) } else { 0 }
}

// The things of one kind that a file may name. `noun` is what the messages call one of them.
pub type Directory<T> { noun: Text, pub readonly entries: Map<Text, T> }

pub fn Directory.new<T>(noun: Str) -> Directory<T> { Directory { noun, entries: Map() } }

// Returns a directory that gives each name's position in the list.
pub fn positions(noun: Str, names: [Text]) -> Directory<Size> {
  claim every name, at in result.entries { names.get(at) == name }
  claim every name in names { result.entries.has(name) }

  var entries = Map<Text, Size>()
  for at, name in names { entries[name] = at }
  Directory { noun, entries }
}

pub fn Directory.add(edit self, record: Record, name: Str, take value: T) {
  if @entries.has(name) {
    fail record.error("there's already a {@noun} called \"{name}\"")
  }

  @entries[name] = value
}

pub fn Directory.find(self, record: Record, name: Str) -> read T {
  @entries.get(name) else fail record.error("there's no {@noun} called \"{name}\"")
}

// Finds things by names that several of them may share, as the students of a class do.
pub type Groups {
  pub readonly names_of: List<List<Text>>,  // all the names that each thing goes by
  members: Directory<List<Size>>,
}
  claim every name, members in @members.entries {
    members == going_by(@names_of, name, @names_of.size)
  }

// The positions before `end` of the things that go by this name.
pub spec fn going_by(names_of: [List<Text>], name: Str, end: Int) -> [Int] {
  range_list(0, end).filter(id => names_of.get(id) is some(names) and names.has(name))
}

pub fn Groups.new(noun: Str, take names_of: List<List<Text>>) -> Groups {
  claim result.names_of == names_of

  var entries = Map<Text, List<Size>>()
  for id, names in names_of {
    invariant every key: Text { (entries.get(key) else []) == going_by(names_of, key, id) }

    for at, name in names {
      invariant every key: Text {
        (entries.get(key) else [])
          == going_by(names_of, key, if names[..at].has(key) { id + 1 } else { id })
      }

      edit members = entries.get_or_insert(name, [])
      if members.last() != id { members.push(id) }
    }
  }

  Groups { names_of, members: Directory { noun, entries } }
}

pub fn Groups.find(self, record: Record, name: Str) -> List<Size> {
  claim if succeeds { result == going_by(@names_of, name, @names_of.size) }
  claim if succeeds {
    every id: Size {
      result.has(id) == (id < @names_of.size and @names_of[id].has(name))
    }
  }

  @members.find(record, name)
}

// Returns the things that go by any of the names, each once.
pub fn Groups.find_all(self, record: Record, names: [Text]) -> List<Size> {
  claim if succeeds {
    every id: Size {
      result.has(id) == (id < @names_of.size and any name in names { @names_of[id].has(name) })
    }
  }

  claim if succeeds {
    every a in 0..result.size {
      every b in 0..a { result[a] != result[b] }
    }
  }

  var found = Set<Size>()
  for at, name in names {
    invariant every id: Size {
      found.has(id) == (id < @names_of.size and any each in names[..at] { @names_of[id].has(each) })
    }

    found.extend(@find(record, name))
  }

  found.keys()
}
