# retouch

`retouch` runs a photo service's production line on Linux. Each photo in a customer's order is
outlined, retouched and inspected, and an inspector may send it back. The program hands each worker
their next photo, shows where work is piling up, and releases an order once all of it has passed.

Each stage has a strict limit on its unfinished work. Spare places are kept for the images that
inspectors send back, so the line can't jam itself. There's no server: the workers share one folder,
and each of them just runs commands.

To build the program, run `stet release -o out/retouch`, and put the folder out/ on your PATH.

## A day on the line
You can run the examples on this page in order, starting in an empty folder. First make two stand-ins
for photos, set up a line in a folder called line, and add an order called acme. That copies its photos
in, and leaves the originals alone.

```sh
mkdir shirts
echo blue > shirts/blue.jpg
echo red > shirts/red.jpg

retouch line setup --outlining 4 --retouching 6 --inspection 3 --spare 2
retouch line add acme shirts/*.jpg
```

A worker claims the next image at a stage, which prints the path of its photo. They edit the photo
there, save it under the same name, and finish it. An inspector either passes an image or rejects it.

```sh
retouch line claim outlining asha     # prints line/outlining/workers/asha/acme.1/blue.jpg
retouch line finish asha
retouch line claim retouching rafi
retouch line finish rafi
retouch line claim inspection mita
retouch line reject mita --note "halo on the sleeve"
retouch line claim outlining asha
retouch line board
```

The board shows each stage's load, the bottleneck, who holds what, and how far each order has got.

```text
STAGE       LOAD  WAITING  CLAIMED  RESERVED  REWORK  SPARE
outlining   1/4   0        1        0         0       2
retouching  2/6   1        0        1         1       2
inspection  0/3   0        0        0         0       0

Bottleneck: retouching, with 1 waiting and 0 claimed

WORKER  STAGE      IMAGE   PHOTO
asha    outlining  acme.2  red.jpg

ORDER  PASSED  STATUS
acme   0/2     in progress
```

A rejected image goes back to retouching, or to outlining if the inspector adds `--to outlining`. The
note is saved beside its photo, as sent-back.txt. The image is then *rework*, and goes ahead of the new
photos. When every image has passed, release the order.

```sh
retouch line finish asha
for photo in blue red; do
  retouch line claim retouching rafi    # the rework comes first
  retouch line finish rafi
  retouch line claim inspection mita
  retouch line pass mita
done
retouch line release acme             # prints line/released/acme/delivery
```

That folder holds the finished photos, ready to send to the customer.

`put-back WORKER` returns an unfinished image to its queue, as when someone has gone home. Running
`setup` again changes the limits, if the work in progress fits them.

The exit code is 0 for done, 1 for refused, 2 for a bad command line, 3 for trouble with the files,
and 4 for "not yet": nothing is waiting, no place is free, or the order isn't ready.

## Delivering the layered copies
A worker may save other files beside a photo, and they travel with it. `release --also EXT` delivers
one of those with each photo.

```sh
retouch line add luxe shirts/blue.jpg
photo=$(retouch line claim outlining asha)
echo layers > "${photo%.jpg}.psd"
retouch line finish asha
retouch line claim retouching rafi
retouch line finish rafi
retouch line claim inspection mita
retouch line pass mita
retouch line release luxe --also psd    # delivers blue.jpg and blue.psd
```

This *second file* has the photo's name, with its last extension replaced by EXT, as cap.v2.psd does
for cap.v2.jpg. **Save it before the image passes,** since the customer only gets what the inspector
passed. A name with no dot after its first character just gains `.psd`, and a photo whose extension is EXT
already needs no second file. EXT is 1 to 8 ASCII letters or digits, and its case matters. Giving
`--also` more than once is a bad command line, even with the same EXT.

## A rush order
An order can be given a due time, when it's added or later.

```sh
retouch line add zara shirts/*.jpg
retouch line add nova shirts/*.jpg
retouch line add rush shirts/*.jpg --due 2027-01-09T18:00+06:00
retouch line due nova 2027-01-09T13:00Z     # or "none", to clear it
retouch line claim outlining asha           # gets rush.1, and its due time on standard error
retouch line board --now 2027-01-09T17:35+06:00
```

The board now ends with these lines.

```text
ORDER  PASSED  DUE                     LEFT   PACE  STATUS
rush   0/2     2027-01-09T18:00+06:00  0h25m  5     in progress
nova   0/2     2027-01-09T13:00Z       1h25m  3     not started
zara   0/2     -                       -      -     not started
```

At every stage rework goes first, then the order that's due soonest, and then the oldest. Orders with
no due time come after all that have one, so **an order with no due time can wait for ever while
dated ones keep coming.** A change counts from the next claim. Being overdue refuses nothing.

A time is `YYYY-MM-DDTHH:MM`, followed by `Z` or an offset of at most 14:00, such as `+06:00`. Times
are compared as instants, and shown as they were written.

LEFT counts from the clock, or from `--now`, and is negative when the order is overdue. PACE is the
photos an hour that must pass to finish that order and all those above it in time. It's `-` if the
order is ready or no time is left. The three columns only show while an open order has a due time.

## Places
A stage's load is the images that are waiting there or claimed there, and the places reserved there.

| Claiming at | Reserves a place at | May that be a spare one? |
|-|-|-|
| outlining | retouching | No. Nor may a new photo's own place at outlining |
| retouching | inspection | Inspection has none |
| inspection | outlining and retouching, as ways back | Yes |

So a full line has room for only as many inspections at once as it has spare places. Set `--spare`
to the number of inspectors.

## The shared folder
```text
limits.json, lock, office-lock
orders/acme/order.json                the order's list of photos, and its due time
orders/acme/incoming/acme.2/          not started
retouching/waiting/acme.1.rework/     in a stage's queue
retouching/workers/rafi/acme.3/       claimed
reserved/inspection/acme.3            a reserved place
orders/acme/passed/acme.4/            passed
orders/acme/checksums/acme.4          its photo's and second files' SHA-256 at its latest pass
orders/acme/lost/acme.5/              put back with no photo
released/acme/delivery/               the photos for the customer
```

Each image travels in a folder of its own, and a move is one rename of that. Leave the moving of those
folders to the commands. Don't delete the lock files: a lock ends with its command, and deleting one
that's held would let two commands in at once.

The line has to be on one file system, with working `flock`. If the workers have their own accounts,
give the folder to their group, set its setgid bit, and have them use umask 002.

**Update every worker's program together.** One from before due times stops with exit code 3 while any
open order has a due time, or was added by this one. One from before `--also` takes the checksums that
this one records for damaged, and its own passes leave second files unchecked.

## When something goes wrong
### A command fails or hangs
After an exit code of 3 or a kill, the move was either made or not, and the board shows which. An
interrupted `release` can just be run again, with the same `--also` if it had one.

Commands wait for the lock for as long as it takes, so one that's suspended in its turn, as by
Ctrl-Z, holds up everyone. Find it with `ps -C retouch -o pid,user,stat,args`, where its state is T,
and resume it with `kill -CONT PID` or end it with `kill -KILL PID`. Either is safe.

### A command says to leave the folder
The program may only write inside the line, and with such a limit its runtime won't move the folder
that it's run from, or one above that. So `finish`, `pass`, `reject`, `put-back` and `claim` exit with 1
if you're in or below the image's folder, and so does `release` in or below the order's. They say so
after a line from the runtime that begins "Limits:", and they save and copy nothing. `cd ..` from the
image's folder is enough.

### A photo is lost
If the photo is gone, empty or not a regular file, the image can't be finished or passed. `put-back`
then moves its whole folder to lost/ in its order's folder, and says so. The image gives up its places
and shows as missing, until someone restores the photo and moves the folder to the order's incoming/.

### An order is refused
`pass` records checksums of the photo and its second files. `release` exits with 1, names each image at
fault and leaves the order open in these cases:
- A photo is empty, or its bytes have changed since its latest pass. Its time doesn't count.
- An image has no checksum, as when it was moved to passed/ by hand. In an order that was added before
  this rule, such an image is let off, and is released without the comparison.

With `--also`, it does so in these cases too:
- An image has no regular file of the second file's name.
- A second file is empty, or is called sent-back.txt, like an inspector's note.
- A second file is open for writing. Linux can only tell for your own files on a local disk, or for
  anyone's there if you're root.
- Two files would have one name in the delivery, as a.psd would for a.jpg and a.tif.
- A second file was changed or added after its image's latest pass. An image that passed before the
  program had `--also` is let off this comparison, but not the other checks.

Restore the file, or move the image's folder to its order's incoming/ to start it again. The board
doesn't read photos, so it still shows such an order as ready.

### There are files in delivery/ already
`release` gathers its copies in the order's delivery/. It only discards a file there if passed/ still
has that file as it passed, or for one that's let off the comparison, a regular file that isn't empty.
Otherwise it leaves the file alone, gives its path and exits with 1. So **an edit made by hand in
delivery/ is replaced,** without warning.

Just before it closes the order, `release` checks that delivery/ holds exactly the copies that it made
and verified. If a file there has been changed, removed or added, it exits with 1 and leaves the order
open.

## Known limits
- `put-back` hands on a photo that's still being saved, and `add` takes one whose upload has paused.
  Nothing notices a second file whose save was abandoned halfway before the pass.
- `add *.jpg`, with no order's name, takes the first photo's name for the order's, and leaves that
  photo out.
- With separate accounts, one image with the wrong permissions can block its stage. A private folder in
  orders/, or a read-only sent-back.txt, gives exit code 3.
- There's no command to cancel an order. Removing or renaming an order's folder, or replacing it by a
  link, leaves its images uncounted, so a stage's folders could hold more than its limit. A copy of an
  order's folder shows as an order.
- A late save that recreates an image's folder stops the line. The message says to remove one of the
  two folders, but both may hold work.
- Don't move photos while `release` is running. It checks a file's original just before it discards the
  copy in delivery/, but doesn't notice a photo that leaves passed/ in the instant between the two.
- The last check of a delivery goes by each file's identity, size and time of last change (ctime). So it
  can't notice these:
  - A change that comes after that file's check, in the final moments or once the order is released.
  - A write that keeps a file's size, and comes in the same tick of the disk's clock as the copying of
    that file. That's a few milliseconds on most disks, and up to 2 s on some.
  - A write that Linux hasn't dated yet, such as one through a memory mapping, or from another machine
    on a network disk.

## Speed
Each command reads all the open orders. A move took 0.05 s with 10,000 photos in them, and 0.3 s
with 100,000. The checksum adds about 0.1 s to `pass` and `release` for each 100 MB of photos. So it
does for second files, all of which `pass` reads while it holds the line's lock. `release` takes two or
three times as long if it has copies to discard, or for files that are let off the comparison.

## What's proved, and what's tested
The rules for the limits, the queues and sending an image back are proved, and so is the order of the
main steps on the files. Finding the images in the folders, and surviving races, kills and power cuts,
are only tested. `stet prove` checks the proofs, and `stet test --scripts` runs the tests.

**The rules** are proved for all limits and any number of images. The claims are in src/line.stet
and src/board.stet, in terms that src/rules.stet spells out apart from the code.
- No stage exceeds its limit, counting reserved places, and only a rejection fills a spare place.
- A worker who holds nothing gets an image just when there's room for the next one in the queue.
- That's rework if any is in the stage's queue, and no new photo is started while rework is waiting
  for outlining. Among equals, the one due soonest goes first, and then the oldest. A rejected image
  is rework from then on.
- Except where rework or outlining's queue goes first, nobody is given an image while one due sooner
  is waiting for that stage.
- However full the line is, a worker can finish the image that they hold, and an inspector can send
  theirs back to either stage.
- If images are waiting and nobody holds one, there's a stage at which a worker can claim one.
- A move changes one image's place and no other's. No image skips a stage, only an inspector passes
  one, and no move changes one that has passed.
- The bottleneck is chosen as NOTES.md says.

**The order of the work on the files** is proved too. These rules say what has to come before a step,
and not that a command ever goes ahead. The claims in src/main.stet, on the lock and on which code may
rename or remove files, also cover any command that's added later.
- A worker's command takes the line's lock, reads the line, has the rules choose one move, and makes
  it by one synced rename. It holds the lock throughout.
- An image's next places are reserved, by synced files, before the rename that claims it. No
  reservation is removed while its image is claimed.
- `finish` and `pass` only move an image once its photo is synced, and has been found to be a regular
  file that isn't empty. `pass` saves the photo's checksum first.
- `put-back` only returns an image to its queue if it has found a photo like that, and only takes it
  off the stages if it has found none. The image then counts as missing, with no places.
- `reject` saves its note first, and can only send the image back.
- `due` changes an order's due time and nothing else, by one synced save under the lock.
- The board takes the lock before it reads the line.
- `setup` only saves limits that fit the images which it found under the lock.
- `release` only closes the order that it was given, and only if it finds, under the lock, that all of
  its images have passed. By then it has copied each photo from passed/ to the delivery, and synced it.
- No file was empty when `release` copied it, and each photo's copy matched the checksum from its pass.
  An image with no checksum is only let off if its order isn't marked as needing them.
- With `--also`, each second file that's needed has been copied and synced too, and its copy matched
  the checksum from the pass. An image with no checksum, or one from before `--also`, is let off that
  comparison. `release` copies no other file.
- No second file is called sent-back.txt. Under the lock, Linux has been asked whether each is open for
  writing, and hasn't said that it is.
- `release` reads each copy back after noting its size and times, and only closes the order if its
  check of the delivery, under the lock, has passed. What that check notices is only tested.
- `release` only removes a file from the delivery once it has synced the one in passed/, and found that
  to match its checksum, or if it's let off, to be a regular file that isn't empty. The one exception
  is a copy that it has just tried to make, and has found not to be what passed.

**Parts of reading the line** are proved, each by itself. Orders are sorted by the numbers that `add`
gave them, each photo on an order's list is counted where its image was seen, and the rules get the
orders' due times.

**Some things are checked on every call.** A command that reads the line stops if its folders don't fit the limits,
or an image is in two places. That check of the limits is proved to accept a line just when it fits
them and still has its spare room for rework.

**The rest is only tested:**
- That each command asks the rules for the right move, as `put-back` does for a return to the queue,
  and goes ahead when it should.
- That the lock keeps other commands out, that boards don't keep workers waiting, and that nothing
  is lost in a kill or a power cut.
- That every order and image in the folders is found, and reaches the rules in the right place, oldest
  first. The limits and the queues depend on this.
- The names of the files, numbering the orders, and clearing stale reservations or restoring lost ones.
- Telling strays from the line's own files, and that none is lost.
- Which files in a delivery `release` names when it can't discard them, and which images it names.
- That a copy has the same bytes as its original, and that a checksum covers all of them and reads
  back as it was saved.
- That a delivery keeps nothing from an interrupted `release`, and that `release` notices a file in
  passed/ that changes, or passes again, while it's copying, and any change to the delivery.
- Which name a second file has and which photos need one, finding those that are missing or clash,
  and that `pass` records each one that it can read.
- That `add` copies every photo, refuses an empty one, saves the due time, and marks the order as
  needing checksums.
- Which instant a time stands for, and that it reads back as it was written.
- That a command which is run from inside the folder that it would move is refused.
- The command line, the messages, and the rest of the board.

In a simulation, the tests race every pair of thirteen commands, and interrupt each with kills, power
cuts and a failing disk. They then compare the board and the files, with their photos, notes,
deliveries and reservations. `release --also` is interrupted in the same ways, and raced with other
releases and `due`. Before each of a release's file operations, tests change its delivery, or take a
photo out of passed/. A test of three workers at once tries only a sample of its faults. The scripts
run nine real workers at once, an order of 10,000 photos, and the workers' commands and `release` from
every folder of a line. Network disks and separate accounts haven't been tried.

## The code
src/commands.stet has the command line, and src/messages.stet has what it prints. The rules of the line
are in src/line.stet, which touches no files. src/floor.stet carries out the workers' moves,
src/office.stet adds orders and sets due times, and src/release.stet has a release from start to end.
The tests in src/scenarios/ run the whole program on a simulated machine, and the scripts in test/ run
the built one. NOTES.md has the rules that this page leaves out.
