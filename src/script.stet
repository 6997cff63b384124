// A migration script, and the format of its file:
//
//     --! tables users, orders
//     --! up
//     ALTER TABLE …
//     --! down loses data
//     ALTER TABLE …
import unicode

pub data Script {
  name: Text,
  // In the form that `table_key` gives. A script that declares none may touch any table.
  tables: List<Text>,
  up: Section,
  down: Section,
}

// A *mark* is the words `loses data` after a section's title.
pub data Section { instructions: Text, loses_data: Bool = false }

// If this is true of two scripts, the later one depends on the earlier.
pub fn are_related(a: Script, b: Script) -> Bool {
  // Two scripts are only unrelated if both declare their tables, and no table is in both.
  claim result
    == (a.tables.size == 0 or b.tables.size == 0 or any name in b.tables { a.tables.has(name) })

  a.tables.is_empty() or b.tables.is_empty() or a.tables.any(name => b.tables.has(name))
}

// Marks only say when to ask the user, so scripts that differ in nothing else do the same thing.
pub fn are_alike(a: Script, b: Script) -> Bool {
  // Any other difference is an edit.
  claim result
    == (b == Script {
      ..a,
      up: Section { ..a.up, loses_data: b.up.loses_data },
      down: Section { ..a.down, loses_data: b.down.loses_data },
    })

  a.name == b.name
    and a.tables == b.tables
    and a.up.instructions == b.up.instructions
    and a.down.instructions == b.down.instructions
}

// Earlier versions accepted any word as a table, and a ledger may still hold such a script. Nobody
// knows which table it meant, so it's taken to share them all.
pub fn Script.without_unclear_tables(self) -> Script {
  claim result == Script { ..self, tables: result.tables }
  claim if @tables.all(is_plain_name) { result == self } else { result.tables.is_empty() }

  if @tables.all(is_plain_name) { self } else { Script { ..self, tables: [] } }
}

// Returns a file that parses as this script.
pub fn Script.file_text(self) -> Text {
  header = if @tables.is_empty() { "" } else { "--! tables {@tables.join(", ")}\n" }
  header + @up.file_text("up") + @down.file_text("down")
}

fn Section.file_text(self, title: Str) -> Text {
  "--! {title}{if @loses_data { " loses data" } else { "" }}\n{@instructions}"
}

pub table Mistake    | message: Str {
  unknown_directive  | "expected `tables NAME...`, `up [loses data]` or `down [loses data]` after `--!`"
  repeated_directive | "this was already declared"
  not_table_name     | "expected only the names of tables, as in `--! tables users, public.orders`"
  late_tables        | "`--! tables` has to come before `--! up`"
  down_before_up     | "`--! down` has to come after `--! up`"
  outside_section    | "only comments may come before `--! up`"
  merge_conflict     | "there's an unresolved merge conflict"
  no_up              | "there's no `--! up` section"
  no_down            | "there's no `--! down` section"
  empty_section      | "this section is empty (if there's nothing to do, say so in a comment)"
  not_utf8           | "it isn't UTF-8 text"
  not_regular_file   | "it isn't a regular file"
}

pub data Malformed { name: Text, mistake: Mistake, line_number: Int? = none }

pub fn Malformed.message(self) -> Text {
  place = if @line_number is some(number) { "{@name}:{number}" } else { "{@name}" }
  "{place}: {@mistake.message}"
}

type Directive = tables(List<Text>) | up(loses_data: Bool) | down(loses_data: Bool)

// A section as it's being read, and the line that began it.
data Draft { section: Section, line_number: Int }

data Parser { tables: List<Text> = [], up: Draft? = none, down: Draft? = none }

pub fn parse(name: Str, contents: [u8]) -> Script {
  claim if succeeds { result.name == name and result.tables.all(is_plain_name) }

  text = contents.utf8() else fail Malformed { name, mistake: :not_utf8 }
  var parser = Parser {}
  for index, line in text.trim_prefix("\u{feff}").split_inclusive('\n') {
    invariant parser.tables.all(is_plain_name)

    parser.add_line(line, index + 1) catch mistake {
      fail Malformed { name, mistake, line_number: index + 1 }
    }
  }

  up = parser.up else fail Malformed { name, mistake: :no_up }
  down = parser.down else fail Malformed { name, mistake: :no_down }
  Script { name, tables: parser.tables, up: up.finish(name), down: down.finish(name) }
}

fn Parser.add_line(edit self, line: Str, line_number: Int) {
  if begins_conflict(line) { fail Mistake.merge_conflict }
  if line.trim_start().strip_prefix("--!") is some(words) {
    @add_directive(parse_directive(words), line_number)
  } else if edit @down is some(draft) {
    draft.section.instructions.add(line)
  } else if edit @up is some(draft) {
    draft.section.instructions.add(line)
  } else if not (line.is_blank() or line.trim_start().starts_with("--")) {
    fail Mistake.outside_section
  }
}

// Git's conflict-marker-size can make a marker any length, but one below seven could be SQL.
fn begins_conflict(line: Str) -> Bool {
  marker_size = line.skip(0, "<")
  marker_size >= 7 and line.get(marker_size) == ' '
}

fn Parser.add_directive(edit self, directive: Directive, line_number: Int) {
  match directive {
    :tables(tables) => {
      if @up is not none { fail Mistake.late_tables }
      if not @tables.is_empty() { fail Mistake.repeated_directive }
      @tables = tables
    }
    :up(loses_data) => {
      if @up is not none { fail Mistake.repeated_directive }
      @up = Draft { section: Section { instructions: "", loses_data }, line_number }
    }
    :down(loses_data) => {
      if @up is none { fail Mistake.down_before_up }
      if @down is not none { fail Mistake.repeated_directive }
      @down = Draft { section: Section { instructions: "", loses_data }, line_number }
    }
  }
}

// An empty section is usually one that hasn't been written yet, and once an empty `down` had been
// saved, the script could never be undone.
fn Draft.finish(self, name: Str) -> Section {
  if @section.instructions.is_blank() {
    fail Malformed { name, mistake: :empty_section, line_number: @line_number }
  }

  @section
}

const separators = ascii_set(" \t\r\n,;:")

fn parse_directive(text: Str) -> Directive {
  claim if succeeds and result is :tables(tables) { tables.all(is_plain_name) }

  words = text.split_in(separators).filter(word => not word.is_empty())
  match words {
    ["up"] => :up(false)
    ["up", "loses", "data"] => :up(true)
    ["down"] => :down(false)
    ["down", "loses", "data"] => :down(true)
    ["tables", _, ..] => {
      var tables = words[1..].map(word => table_key(word)).sorted()
      tables.dedup()
      :tables(tables)
    }
    else => fail Mistake.unknown_directive
  }
}

const quotes = ascii_set("\"'`[]")

// Drops the case, the quotes and the schema. Taking two tables for one only costs some extra steps,
// but taking one table for two would leave a dependent script in place.
fn table_key(spelling: Str) -> Text {
  claim if succeeds { is_plain_name(result) }

  var names = spelling.split('.').map(name => unicode.name_key(name.trim_chars(quotes)))
  key = names.pop() else panic("a split has at least one part")

  // A schema may be left out, as in shop..orders.
  if not (is_plain_name(key) and names.all(name => name.is_empty() or is_plain_name(name))) {
    fail Mistake.not_table_name
  }

  key
}

// Whether this is a word, or several with single hyphens between them. Anything else, such as
// `orders(id)` or `*`, would pass for some other table than the one that was meant.
fn is_plain_name(name: Str) -> Bool {
  name.split('-').all(word => not word.is_empty() and word.char_list().all(is_name_char))
}

fn is_name_char(char: Char) -> Bool {
  is_combining = unicode.category(char) is :nonspacing_mark | :spacing_mark
  (char is '_' | '$' or unicode.is_letter(char) or unicode.is_digit(char) or is_combining)
    and not unicode.is_default_ignorable(char)
}
