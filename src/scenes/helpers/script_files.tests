// The scripts that scenes put in the folder.
import server/scenarios { read_file, remove_file, write_file }

// A script as a user would write it. It doesn't use the program's Script, which the tests check.
pub data ScriptFile {
  tables: Text? = none,
  up: Text,
  down: Text,
  is_up_marked: Bool = false,
  is_down_marked: Bool = false,
}

pub type Section = up | down

pub fn ScriptFile.marked(self, section: Section) -> ScriptFile {
  match section {
    :up => ScriptFile { ..self, is_up_marked: true }
    :down => ScriptFile { ..self, is_down_marked: true }
  }
}

pub fn ScriptFile.text(self) -> Text {
  header = if @tables is some(tables) { "--! tables {tables}\n" } else { "" }
  up_mark = if @is_up_marked { " loses data" } else { "" }
  down_mark = if @is_down_marked { " loses data" } else { "" }
  "{header}--! up{up_mark}\n{@up}\n--! down{down_mark}\n{@down}\n"
}

// A script that has `db` make a change, such as a1.
pub fn making(change: Str) -> ScriptFile {
  ScriptFile { tables: change[..1], up: "make {change}", down: "drop {change}" }
}

// A script that has `db` fail.
pub fn exiting(code: Int) -> ScriptFile { ScriptFile { up: "exit {code}", down: "exit {code}" } }

// A script in SQL, for `cat` to print.
pub fn creating(name: Str, columns: Str) -> ScriptFile {
  ScriptFile { tables: name, up: "CREATE TABLE {name} ({columns});", down: "DROP TABLE {name};" }
}

pub fn write_script(name: Str, script: ScriptFile, folder: Str = "migrations") {
  write_file("{folder}/{name}.sql", script.text())
}

// One of the forms that a script's file takes. Renaming it keeps its place and its instructions.
pub data Variant { is_renamed: Bool, is_edited: Bool, is_up_marked: Bool, is_down_marked: Bool }
pub data Round { files: [Variant?; 2], approves: Bool }

pub fn replace_folder(files: [Variant?]) -> Map<Text, ScriptFile> {
  var written = Map<Text, ScriptFile>()
  for slot, file in files {
    for name in ["{slot}", "0{slot}"] {
      if read_file("migrations/{name}.sql") is not none { remove_file("migrations/{name}.sql") }
    }

    variant = file else continue
    name = if variant.is_renamed { "0{slot}" } else { "{slot}" }
    script = ScriptFile {
      ..making(if variant.is_edited { "a{slot}e" } else { "a{slot}" }),
      is_up_marked: variant.is_up_marked,
      is_down_marked: variant.is_down_marked,
    }

    write_script(name, script)
    written["{name}.sql"] = script
  }

  written
}
