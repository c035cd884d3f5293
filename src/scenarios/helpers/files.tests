// Reads the simulated line's files.
import codec
import io
import sha256
import server/scenarios { main_host, read_file }

// The path of each file below a folder.
pub fn files_in(folder: Path) -> List<Text> {
  main_host().run_function(() => {
    entries = io.walk(folder, _ => true) catch e { panic("{e}") }
    entries.filter(entry => entry.stat.kind is :file).map(entry => entry.name)
  })
}

pub fn reservations() -> List<Text> { files_in("line/reserved") }

// What each of the line's files holds, by its path.
pub type Contents = Map<Text, Text>

// A save that's killed may leave its hidden temporary file, which nothing reads.
pub fn contents() -> Contents {
  paths = files_in("line").filter(path => not path.ends_with(".saving~"))
  Map.of(paths, path => (path, read_file("line/{path}") else panic("{path} is gone")))
}

pub fn move_folder(edit files: Contents, from: Str, to: Str) {
  files = Map.of(files.entry_list(), entry => {
    (
      if entry.key.strip_prefix("{from}/") is some(rest) { "{to}/{rest}" } else { entry.key },
      entry.value,
    )
  })
}

// What each file in a released order's delivery holds, by its name.
pub fn delivered(order: Str) -> Contents {
  delivery: Path = "line/released/{order}/delivery"
  Map.of(files_in(delivery), name => {
    (name, read_file("line/released/{order}/delivery/{name}") else panic("{name} is gone"))
  })
}

pub fn holding_own_names(names: [Text]) -> Contents { Map.of(names, name => (name, name)) }

pub fn digest(text: Str) -> Text { codec.hex(sha256.sha256(text)) }
