// What people may do to the files by hand, at any time.
import file_details
import io
import server/scenarios { main_host }
import /src/main { by_hand }

pub type Tampering = written_over | replaced | emptied | removed

pub fn tamper_with(file: Path, tampering: Tampering) {
  by_hand(() => match tampering {
    :written_over => io.open_to_write(file).write_at(0, "PHOTO")
    :replaced => io.rename("in/c.jpg", file)
    :emptied => io.open_to_write(file).resize(0)
    :removed => io.remove(file)
  })
}

pub type Loss = removed | emptied | now_a_folder | now_a_link

pub fn lose(photo: Str, loss: Loss) {
  by_hand(() => {
    top = io.Folder.open_to_edit(".")
    top.remove(photo)
    match loss {
      :removed => {}
      :emptied => top.save(photo, "")
      :now_a_folder => top.make_folders(photo)
      :now_a_link => file_details.make_symlink_below(top, photo, "layers.psd")
    }
  })
}

pub fn open_in_editor(path: Str) -> io.File {
  main_host()
    .run_function(() => io.Folder.open_to_edit(".").open_to_write(path) catch e { panic("{e}") })
}
