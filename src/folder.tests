// A slow model of the order. A name is a list of bytes and versions, and a version sorts among the
// bytes as a digit does.
fn parts_of(name: Str) -> List<(u8, List<Int>)> {
  var parts = List<(u8, List<Int>)>(), at = 0
  while at < name.size {
    if not name[at].is_digit() {
      parts.push((name[at], []))
      at += 1
      continue
    }

    var version: List<Int> = [0]
    while name.get(at) is some(byte) {
      if byte.is_digit() {
        version[version.size - 1] = version[version.size - 1] * 10 + Int(byte - '0')
      } else if byte == '.' and name.get(at + 1) is some('0'..='9') {
        version.push(0)
      } else {
        break
      }

      at += 1
    }

    parts.push(('0', version))
  }

  parts
}

fn spellings(pieces: [Text], length: Int) -> List<Text> {
  if length == 0 { return [""] }
  [""] + spellings(pieces, length - 1).flat_map(start => pieces.map(piece => start + piece))
}

test "all short names are in the model's order" {
  pieces: List<Text> = ["0", "1", "9", ".", "-", "_", "\u{10ffff}"]
  var names = spellings(pieces, 5).map(name => "{name}.sql").filter(name => is_script_name(name))
  expect names.sorted_by(name => order_key(name)) == names.sorted_by(name => parts_of(name))
}

test "a version comes before any that extends it, whatever follows in either name" (
  start: Text,
  version: (u32, List<u32>),
  more: u32,
  rest: Text,
  other_rest: Text,
) {
  base = "V{start}_{version.0}{version.1.map(number => ".{number}").join("")}"
  shorter = "{base}{rest.trim_chars(ascii_set(".0123456789"))}.sql"
  expect order_key(shorter) < order_key("{base}.{more}{other_rest}.sql")
}
