// The folder of scripts: which of its files count, and their order.
import io
import ./script { Malformed, Script }

// Hidden files are left out, since editors keep their locks and drafts under such names.
pub fn is_script_name(name: Str) -> Bool {
  name.lower_ascii().ends_with(".sql") and not name.starts_with(".")
}

// Returns the scripts in the order that they're applied. One bad file fails the whole call, because
// a script that was skipped would seem to have vanished.
pub fn read_scripts(folder: Path) -> List<Script> {
  // No script is skipped, so none is malformed.
  claim if succeeds {
    io.read never failed
      and script.parse never failed
      and last io.list(listed) returned found
      and listed == folder
      and every entry in found {
        if is_script_name(entry.name) {
          any each in result { each.name == entry.name }
        }
      }
  }

  // Each one is what was parsed from the file of its name.
  claim before script.parse(name, contents) {
    last io.read(path, _) returned bytes and path == script_file(folder, name) and bytes == contents
  }

  claim if succeeds {
    every each in result {
      is_script_name(each.name) and any script.parse returned parsed { parsed == each }
    }
  }

  claim if succeeds {
    every at in 1..result.size { order_key(result[at - 1].name) <= order_key(result[at].name) }
  }

  var entries = io.list(folder).filter(entry => is_script_name(entry.name))
  entries.sort_by(entry => order_key(entry.name))

  var scripts = List<Script>()
  for done, entry in entries {
    invariant scripts.size == done and every at in 0..done { scripts[at].name == entries[at].name }

    if entry.stat.kind is not :file {
      fail Malformed { name: entry.name, mistake: :not_regular_file }
    }

    scripts.push(script.parse(entry.name, io.read(script_file(folder, entry.name))))
  }

  scripts
}

pub fn script_file(folder: Path, name: Str) -> Path { "{folder}/{name}" }

// Makes numbers compare by value, so that 9_a.sql comes before 10_a.sql, by putting each one's
// length in front of it. A file's name is at most 255 bytes, so three digits hold any length.
fn order_key(name: Str) -> List<u8> {
  var key = List<u8>()
  for run in name.bytes.chunks_by(byte => byte.is_digit()) {
    if run[0].is_digit() {
      digits = run[run.skip(0, "0")..]
      key.extend(digits.size.zero_pad(3))
      key.extend(digits)
    } else if run == ".".bytes {
      // A script's name doesn't begin or end with a dot, so this one joins two numbers. No text has
      // a byte as high as 0xff, so V1.1__a comes after V1, whatever follows that.
      key.push(0xff)
    } else {
      key.extend(run)
    }
  }

  key
}

test "numbers in names compare by value" (a: u64, b: u64, zeros: u8) {
  padding = "0".repeat(zeros % 4)
  expect (order_key("v{padding}{a}_x.sql") < order_key("v{b}_x.sql")) == (a < b)
}
