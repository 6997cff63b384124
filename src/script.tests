fn mistake_in(text: [u8]) -> Text {
  _ = parse("a.sql", text) catch e { return "{e.line_number else 0} {e.mistake.name}" }
  "none"
}

fn tables_in(declared: Str) -> List<Text> {
  copy parse("a.sql", "--! tables {declared}\n--! up\nA\n--! down\nB").tables
}

test "a script has its tables, and both sections exactly as they're written" {
  text = "-- Adds notes.\n\n--! tables users\n--! up\n A;\r\n\n-- why\n--! down loses data\nB;"
  expect parse("a.sql", text) == Script {
    name: "a.sql",
    tables: ["users"],
    up: Section { instructions: " A;\r\n\n-- why\n" },
    down: Section { instructions: "B;", loses_data: true },
  }
}

test "a script is written back as it was read" {
  header = each("", "--! tables a, b\n")
  mark = each("", " loses data")
  text = "{header}--! up{mark}\n A;\r\n\n--! down{mark}\nB;"
  expect parse("a.sql", text).file_text() == text
}

test "a file from Windows is read" {
  script = parse("a.sql", "\u{feff}--! up: loses data\r\nA\r\n--! down\r\nB\r\n")
  expect script.up == Section { instructions: "A\r\n", loses_data: true }
}

test "a table is the same however it's spelled" {
  expect tables_in(each("users", "USERS;", `public."Users"`, "[dbo].[users]", "users,Users"))
    == ["users"]
  expect tables_in("users.id") == ["id"]
  expect tables_in("Straßen, BÜCHER") == tables_in("bücher straßen")
}

test "names in any alphabet are accepted, and so is a quoted name with a space" {
  expect tables_in("_log2, order-items, v$session, ग्राहक, 注文")
    == ["_log2", "order-items", "v$session", "ग्राहक", "注文"]
  expect tables_in(`shop..orders "Line Items"`) == ["items", "line", "orders"]
}

test "a word that isn't a table's name is refused" {
  declared = each(
    "users, orders.",
    "(users, orders)",
    "orders(id)",
    "public.*",
    "orders_%",
    `""`,
    "orders/public.users",
    "orders--new",
    "“orders”",
    "users\u{a0}orders",
    "users，orders",
    "orders\u{fe0f}",
  )

  expect mistake_in("--! tables {declared}\n--! up\nA\n--! down\nB") == "1 not_table_name"
}

test "no punctuation around a table's name makes it pass for another table" {
  var signs: List<Text> = [""]
  for sign in " !\"#%&'()*+,-./:;<=>?@[\\]^`\{|}~".chars { signs.push("{sign}") }
  for before in signs {
    for after in signs {
      declared = "{before}orders{after}"
      expect (tables_in(declared) catch _ { continue }) == ["orders"]
    }
  }
}

test "each mistake is refused, with its line" {
  expect mistake_in("--! up\nA\n--! down looses data\nB") == "3 unknown_directive"
  expect mistake_in("--! tables\n--! up\nA\n--! down\nB") == "1 unknown_directive"
  expect mistake_in("--! tables a\n--! tables b\n") == "2 repeated_directive"
  expect mistake_in("--! up\nA\n--! up\n") == "3 repeated_directive"
  expect mistake_in("--! up\nA\n--! down\nB\n--! down\n") == "5 repeated_directive"
  expect mistake_in("--! up\n--! tables a\n") == "2 late_tables"
  expect mistake_in("--! down\nB\n--! up\nA") == "1 down_before_up"
  expect mistake_in("A\n--! up\nA\n--! down\nB") == "1 outside_section"
  expect mistake_in("--! up\n<<<<<<< HEAD\nA\n--! down\nB") == "2 merge_conflict"
  expect mistake_in("") == "0 no_up"
  expect mistake_in("--! up\nA\n-- down\nB") == "0 no_down"
  expect mistake_in("--! up\n\n--! down\nB") == "1 empty_section"
  expect mistake_in("--! up\nA\n--! down\n") == "3 empty_section"
  expect mistake_in([0xff]) == "0 not_utf8"
}

type MarkerSize = Int where 1 <= it <= 300

test "a line is a conflict just when it begins with seven or more `<` and a space" (
  drawn: MarkerSize,
) {
  size = each(drawn, 6, 7, 8)
  (before, after) = (each("", " ", "-- "), each(" HEAD", " ours\r", " ", "", "\tHEAD", "= "))
  var lines: List<Text> = ["--! tables a", "--! up", "A", "--! down", "B"]
  at = each(0..6)
  lines.insert(at, before + "<".repeat(size) + after)

  is_conflict = before == "" and size >= 7 and after.starts_with(" ")
  is_stray = at < 2 and before != "-- "
  expect mistake_in(lines.join("\n"))
    == if is_conflict {
      "{at + 1} merge_conflict"
    } else if is_stray {
      "{at + 1} outside_section"
    } else {
      "none"
    }
}

test "damaged input is read or refused, and a mark for lost data isn't missed" (
  position: u16,
  new_byte: u8?,
) {
  var input = copy "--! tables a.\"b\"\n--! up\nA\n--! down loses data\nB\n".bytes
  index = Int(position) % input.size
  if new_byte is some(byte) { input[index] = byte } else { input.truncate(index) }
  script = parse("a.sql", input) catch _ { return }

  // A new line break can only move the mark into the instructions.
  expect script.down.loses_data or new_byte == '\n'
}
