# Notes

## Open questions
SPEC.md is a short brief. These are the places where it's silent, and what was decided.

- **Should any other option be refused if it's repeated, as `--also` is?** No, its last value is used.
  So `reject --note a --note b` keeps only b.
- **How far back can an inspector send an image?** To retouching or to outlining. So claiming an
  image for inspection reserves a place at both, and the one that isn't used is given up.
- **Do photos that nobody has started count toward a limit?** No. They wait with their order, and
  an image takes its place at outlining when an outliner claims it.
- **May a worker hold several images?** No, one at a time.

## Rules that must always hold
1. No stage holds more than its limit, counting reserved places.
2. Nobody claims an image until its next place is reserved, so finished work always has somewhere
   to go.
3. An inspector can always send an image back, and full stages never jam the line.
4. Rework is taken before new work.
5. An order is released only when every one of its images has passed.
6. No photo is lost or given to two workers, even if commands run at once, or one is killed, or the
   power fails.
7. A customer gets exactly the bytes that the inspector passed, and never an empty file.
8. Once it's put back, an image with no photo holds up no other image, and none of its files is lost,
   even in a kill or a power cut.
9. Except where rework or outlining's queue goes first, nobody is given an image while one due sooner
   is waiting for that stage.
10. A due time changes completely or not at all, and nothing else about its order changes, even with
    commands running at once, a kill or a power cut.
11. A released order's delivery holds exactly the files that were asked for, as they passed, even after
    a kill or a power cut.
12. Without `--also`, the files beside a photo have no bearing on what `release` delivers or refuses.
13. `release` never destroys the last copy of a file that the inspector passed, even if it fails or is
    killed.

## Other rules
- Rework goes first. Within that, and within the rest, the order that's due soonest does, and those
  with no due time come last. Ties go to the oldest order, and its photos go in the order that they
  were given. At outlining, though, any image in the stage's queue goes before all those in incoming/.
- A time's year can be 0000 to 9999, and the offset -00:00 means the same as Z.
- `due` reads only its own order, so it works while moves by hand have stopped the line. It doesn't
  wait for `add` or `release` to copy their photos. If it's killed, it may leave a hidden temporary
  file in the order's folder, which nothing reads.
- The bottleneck is the stage with the longest queue, among those where another worker could start
  now. The later stage wins a tie, and photos that nobody has started count as outlining's queue. If
  nobody could start, it's the last stage with a claimed image. If nothing is waiting, there's none.
- The board lets commands that are waiting to change the line go first, for up to 2 s.
- A claim never expires, and workers' names aren't checked, so anyone can put anyone's image back.
- `finish` and `pass` are refused if the photo is gone, empty or not a regular file, or if Linux can
  tell that it's still open for writing. It can only tell for the user's own files on a local disk.
- `add` and `release` refuse the whole order if any photo is empty. `add` names the first.
- `finish` and `pass` sync the photo before they move it. Until then, keeping an edit through a
  power cut is up to the editor, and so is keeping any other file beside the photo.
- A rejection needs a note that isn't blank. The latest one is kept beside the photo, in
  sent-back.txt. It's saved first, so an interrupted `reject` may leave the note without the move.
- An order is added whole, and can't be added to. Its photos need different names, which have to be
  printable UTF-8 and not sent-back.txt. The originals are left alone.
- `release` checks the order again after copying its photos, and is refused if an image has been
  moved by hand meanwhile, or a photo has been replaced, has changed its size or time, or has passed
  again with other bytes. With `--also`, the same goes for the second files.
- A change of a copy's permissions or links in delivery/ during a `release` counts as a change to it.
- `pass` saves the checksums first, so an interrupted one may leave those without the move.
- A rejection doesn't cancel an image's checksum. So an image that has one from an earlier or an
  interrupted `pass`, and is then rejected and moved to passed/ by hand, is released if its photo
  still has those bytes.
- `pass` records a checksum of each file that `--also` could ask for. It goes ahead without one that
  it may not read, or that changes as it's read, and `release --also` then refuses that file.
- `release --also` refuses a second file that was changed or added after the pass. So a forgotten
  layered copy can't just be dropped into passed/: its image has to pass again.
- If an image passed before second files had checksums, its second file isn't compared.
- A second file may not be a link. One called sent-back.txt is refused even if its image was never
  rejected. Whether one is open for writing is asked before the copying, and again after it.
- A second file's name also clashes with another photo's, as with `--also psd` for a.jpg and a.psd.
  The refusal names each image in a clash, along with any others that can't be delivered.
- `add` marks each order as needing checksums, in its order.json. If any image of such an order has
  none, `release` exits with 1 and names each, along with any photos that are changed or empty. In an
  order without the mark, an image with no checksum is released without the comparison.
- `release` exits with 3 if a checksum is damaged, unless it has to refuse an image for having none,
  or for anything about a second file other than its checksum, or has a file in delivery/ to name.
  Passing that image again sets the damaged one aside as a stray. It also exits with 3 if a photo is
  gone from passed/, unless it has an image to refuse or a file to name.
- An order's name can't be used again while released/ still has it. Nothing there is ever deleted.
- An image whose folder is in lost/, or has been taken away, shows as missing, gives up its places,
  and holds up its order. Putting the folder in the order's incoming/ starts it again, ahead of the
  new photos if it's rework.
- A command only says to leave a folder if it has one to move. So `release` still exits with 4 from
  inside an order that isn't ready.
- `claim` doesn't look at the photo, and `reject` works without one.
- Before `put-back` moves a folder to lost/, it syncs all the files there that it may read. Anything
  in lost/ with that name, even a folder, is set aside as a stray.
- If moves by hand leave an image in two places, or the stages too full, the workers' commands, the
  board and `release` stop with exit code 3 until that's put right. So they do if a folder in
  orders/ has only some of order.json, incoming/ and passed/.
- Other stray files and folders are ignored. Only a folder can be an image, and only a plain file
  can be a reservation. One that isn't empty is never cleared away. A stray that has a name which a
  move needs is renamed to NAME.stray-1, or the next free number.
- `add` is refused if a stray in orders/ has the order's name, and both `add` and `release` are if
  one in released/ has.
- An unfinished `release` may leave orders/NAME/delivery/. The next one is refused, and touches nothing
  there, if that has any file that it doesn't deliver, such as the second files of an `--also` that it
  wasn't given, or any that passed/ no longer has as it passed. A file counts as that too if its
  checksum is damaged, or missing when it's needed, or if the one in passed/ is private.
- A `release` that fails while copying discards its own copies by the same rule. If it has to keep
  one, it exits with 1.
- An unfinished `add` may leave .draft/, which the next one discards. `setup` won't make a new line
  in a folder that has a .draft, a lock or a limits.json already.
