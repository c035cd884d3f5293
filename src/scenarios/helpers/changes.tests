// What people may do to the files by hand, at any time.
import file_details
import io
import server/scenarios { main_host }
import /src/main { by_hand }

// What may be done to a file. Those that write, write the bytes that `change` is given.
pub type Change =
  | written_over            // in place, from its start
  | written_over_in_secret  // in place, and with its time put back
  | appended_to             // past the bytes' own size, so even past the end of an unfinished copy
  | truncated               // in place, to nothing
  | saved_anew              // as a new file, which is renamed onto it
  | replaced                // by in/c.jpg, which is older
  | removed
  | now_empty
  | now_a_file
  | now_a_folder
  | now_a_link

// The ways in which a file changes under a command that's reading it.
pub const tamperings: List<Change> = [:written_over, :replaced, :truncated, :removed]

// The ways in which an image is left with no photo.
pub const losses: List<Change> = [:removed, :now_empty, :now_a_folder, :now_a_link]

pub fn change(path: Str, how: Change, bytes: Str = "PHOTO") {
  by_hand(() => {
    top = io.Folder.open_to_edit(".")
    if how is :removed | :now_empty | :now_a_file | :now_a_folder | :now_a_link {
      top.remove_tree(path)
    }

    match how {
      :written_over => top.open_to_write(path).write_at(0, bytes)
      :written_over_in_secret => {
        file = top.open_to_write(path)
        before = file.stat()
        file.write_at(0, bytes)
        file.resize(bytes.size)
        file_details.set_metadata(file, modified: before.modified, accessed: before.modified)
      }
      :appended_to => top.open_to_write(path).write_at(bytes.size, "more")
      :truncated => top.open_to_write(path).resize(0)
      :saved_anew | :now_a_file => top.save(path, bytes)
      :replaced => top.rename("in/c.jpg", path)
      :removed => {}
      :now_empty => top.save(path, "")
      :now_a_folder => top.make_folders(path)
      :now_a_link => file_details.make_symlink_below(top, path, "layers.psd")
    }
  })
}

pub fn open_in_editor(path: Str) -> io.File {
  main_host()
    .run_function(() => io.Folder.open_to_edit(".").open_to_write(path) catch e { panic("{e}") })
}
