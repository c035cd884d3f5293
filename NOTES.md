# Notes

## Rules that must always hold
1. No stage holds more than its limit, counting reserved places.
2. Nobody claims an image until its next place is reserved, so finished work always has somewhere
   to go, and an inspector can always send an image back.
3. Full stages never jam the line. Once it's put back, an image with no photo holds up no other image.
4. Rework is taken before new work. Except where rework or outlining's queue goes first, nobody is
   given an image while one due sooner is waiting for that stage.
5. An order is released only when every one of its images has passed.
6. No photo is lost or given to two workers, even if commands run at once, or one fails or is killed,
   or the power fails. Nor is any file lost from an image that's put back with no photo, and `release`
   never destroys the last copy of a file that the inspector passed.
7. A released order's delivery holds exactly the files that were asked for, with the bytes that the
   inspector passed, and never an empty one, even after a kill or a power cut. Without `--also`, the
   files beside a photo have no bearing on what `release` delivers or refuses.
8. A due time changes completely or not at all, and nothing else about its order changes, even with
   commands running at once, a kill or a power cut.

## Other rules
These are the ones that neither SPEC.md nor README.md gives.

### The command line
- A repeated option other than `--also` has its last value, so `reject --note a --note b` keeps only b.
- A time's year can be 0000 to 9999, and the offset -00:00 means the same as Z.
- A command only says to leave a folder if it has one to move. So `release` still exits with 4 from
  inside an order that isn't ready.

### Orders
- An order is added whole, and can't be added to. Its photos need different names, which have to be
  printable UTF-8 and not sent-back.txt. If any is empty, `add` refuses the order and names the first.
- An order's name can't be used again while released/ still has it. Nothing there is ever deleted.
- `due` reads only its own order, so it works while moves by hand have stopped the line. It doesn't
  wait for `add` or `release` to copy their photos. If it's killed, it may leave a hidden temporary
  file in the order's folder, which nothing reads.

### Queues and the board
- Photos that nobody has started count toward no limit. They wait with their order, and an image takes
  its place at outlining when an outliner claims it.
- An order's photos are handed out in the order that they were given. At outlining, any image in the
  stage's queue goes before all those in incoming/.
- The bottleneck is the stage with the longest queue, among those where another worker could start
  now. The later stage wins a tie, and photos that nobody has started count as outlining's queue. If
  nobody could start, it's the last stage with a claimed image. If nothing is waiting, there's none.
- The board lets commands that are waiting to change the line go first, for up to 2 s.

### Workers
- A worker holds one image at a time. A claim never expires, and workers' names aren't checked, so
  anyone can put anyone's image back.
- `claim` doesn't look at the photo, and `reject` works without one.
- `finish` and `pass` are refused if Linux can tell that the photo is still open for writing.
- Until `finish` or `pass` syncs the photo, keeping an edit through a power cut is up to the editor,
  and so is keeping any other file beside the photo.
- A rejection needs a note that isn't blank, and only the latest is kept.
- An interrupted `reject` may leave its note without the move, and an interrupted `pass` its checksums.
- A rejection doesn't cancel an image's checksum. So an image that has one from an earlier or an
  interrupted `pass`, and is then rejected and moved to passed/ by hand, is released if its photo
  still has those bytes.
- `pass` records a checksum of each file that `--also` could ask for. It goes ahead without one that
  it may not read, or that changes as it's read, and `release --also` then refuses that file.
- Before `put-back` moves a folder to lost/, it syncs all the files there that it may read.
- An image whose folder has been taken away is missing, just as one in lost/ is, and either holds up
  its order. Back in the order's incoming/, it goes ahead of the new photos if it's rework.

### Releases
- If several things are wrong with an order, `release` answers with the first of these that applies.
  1. It exits with 1 if an image has no checksum and needs one, if a second file is unfit for any
     reason but its checksum, or if a file in delivery/ would be lost. It names each of those, along
     with any files that are empty or have changed.
  2. It exits with 3 if a checksum is damaged, even if another image has changed.
  3. It exits with 1 if a photo is empty or has changed, or a second file isn't the one that passed.
  4. It exits with 3 if a photo is gone from passed/. That image is reported for its photo, before its
     own second file is compared.
- `release` checks the order again after copying its photos, and is refused if an image has been
  moved by hand meanwhile, or a photo has been replaced, has changed its size or time, or has passed
  again with other bytes. With `--also`, the same goes for the second files.
- A change of a copy's permissions or links in delivery/ during a `release` counts as a change to it.
- A second file may not be a link. One called sent-back.txt is refused even if its image was never
  rejected. Whether one is open for writing is asked before the copying, and again after it.
- A second file's name also clashes with another photo's, as with `--also psd` for a.jpg and a.psd.
- `release` touches nothing in delivery/ if it finds any file there that it can't discard. That
  includes one that it doesn't deliver, such as a second file of an `--also` that it wasn't given. It
  also includes one whose checksum is damaged, or missing when it's needed, or whose original in
  passed/ is private.
- A `release` that fails while copying discards its own copies on the same terms as any others. If it
  has to keep one, it exits with 1.

### Strays and changes by hand
- If moves by hand leave an image in two places, or the stages too full, the workers' commands, the
  board and `release` stop with exit code 3 until that's put right. So they do if a folder in
  orders/ has only some of order.json, incoming/ and passed/.
- Other stray files and folders are ignored. Only a folder can be an image, and only a plain file
  can be a reservation. One that isn't empty is never cleared away.
- A stray that has a name which a move needs is renamed to NAME.stray-1, or the next free number. So
  is anything in lost/ that has the image's name, even a folder, and a damaged checksum when its image
  passes again.
- `add` is refused if a stray in orders/ has the order's name, and both `add` and `release` are if
  one in released/ has.
- An unfinished `add` may leave .draft/, which the next one discards. `setup` won't make a new line
  in a folder that has a .draft, a lock or a limits.json already.
