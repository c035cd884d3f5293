import system { FakeDisk }

test "folders are told from files on a disk whose listings give no kinds"
    with Fs, Disk, FileInfo, FileControl = FakeDisk.new() {
  folder = io.Folder.open_or_create("line")
  folder.make_folders("waiting/acme.1")
  folder.save("waiting/acme.2", "a stray")

  names: List<Text> = ["acme.1", "acme.2", "gone since the listing"]
  FileInfo.read_folder.answer_next(:ok(names.map(name => unix.Entry {
    name: name.bytes,
    kind: :unknown,
  })))

  expect subfolders(folder, "waiting") == ["acme.1"]
}
