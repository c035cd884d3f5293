# retouch

Moves photos through outlining, retouching and inspection, in a folder that the workers share. Each
stage has a strict limit, and spare places are kept for images that inspectors send back, so the
line can't jam itself. There's no server: each worker just runs commands. It's for Linux.

To build it, run `stet release -o out/retouch`, and put the folder out/ on your PATH.

## A day on the line
With two photos in the folder shirts/:

```sh
retouch line setup --outlining 4 --retouching 6 --inspection 3 --spare 2
retouch line add acme shirts/*.jpg

retouch line claim outlining asha     # prints the path of the photo to edit
retouch line finish asha
retouch line claim retouching rafi
retouch line finish rafi
retouch line claim inspection mita
retouch line reject mita --note "halo on the sleeve"    # or add --to outlining
retouch line claim outlining asha
retouch line board
```

```text
STAGE       LOAD  WAITING  CLAIMED  RESERVED  REWORK  SPARE
outlining   1/4   0        1        0         0       2
retouching  2/6   1        0        1         1       2
inspection  0/3   0        0        0         0       0

Bottleneck: retouching, with 1 waiting and 0 claimed

WORKER  STAGE      IMAGE   PHOTO
asha    outlining  acme.2  red.jpg

ORDER  PASSED  STATUS
acme   0/2     in progress
```

```sh
retouch line finish asha
for photo in blue red; do
  retouch line claim retouching rafi    # the rework comes first
  retouch line finish rafi
  retouch line claim inspection mita
  retouch line pass mita
done
retouch line release acme             # prints the folder to send to the customer
```

`put-back WORKER` returns an unfinished image to its queue, as when someone has gone home. Running
`setup` again changes the limits, if the work in progress fits them.

The exit code is 0 for done, 1 for refused, 2 for a bad command line, 3 for trouble with the files,
and 4 for "not yet": nothing is waiting, no place is free, or the order isn't ready. After a 3 or a
kill, the move was either made or not, and the board shows which.

## Places
A stage's load is the images that are waiting there or claimed there, and the places reserved there.

| Claiming at | Reserves a place at | May that be a spare one? |
|-|-|-|
| outlining | retouching | No. Nor may a new photo's own place at outlining |
| retouching | inspection | Inspection has none |
| inspection | outlining and retouching, as ways back | Yes |

So a full line has room for only as many inspections at once as it has spare places. Set `--spare`
to the number of inspectors.

## The shared folder
```text
limits.json, lock, office-lock
orders/acme/order.json                the order's list of photos
orders/acme/incoming/acme.2/          not started
retouching/waiting/acme.1.rework/     in a stage's queue
retouching/workers/rafi/acme.3/       claimed
reserved/inspection/acme.3            a reserved place
orders/acme/passed/acme.4/            passed
released/acme/delivery/               the photos for the customer
```

Each image travels in a folder of its own, and a move is one rename of that. Save the photo under
the name that it has. Other files beside it, such as a layered copy, travel with it but aren't
delivered. Leave the moving of those folders to the commands.

The line has to be on one file system, with working `flock`. If the workers have their own accounts,
give the folder to their group, set its setgid bit, and have them use umask 002.

## What's proved, and what's tested
These are proved of the rules in src/line.stet, for all limits and any number of images:
- No stage exceeds its limit, counting reserved places.
- However full the line is, a worker can finish the image that they hold, and an inspector can send
  theirs back to either stage.
- If images are waiting and nobody holds one, there's a stage at which a worker can claim one.
- A claim gets rework if any is in that stage's queue. A rejected image is rework from then on.
- A move changes one image's place and no other's, and only an image at inspection can pass.
- `release` only renames an order's folder after finding that all of the order's images have passed.

Every command that reads the line checks that its folders fit the limits, and that no image is in
two places.

The rest is only tested: reading the state from the folders, writing reservations before the rename,
the locks, the copying and the board. The tests race commands, kill them, fail the disk and cut the
power in a simulation, and run nine real workers at once. Network disks and separate accounts
haven't been tried.

Each command reads all the open orders. A move took 0.05 s with 10,000 photos in them, and 0.3 s
with 100,000.
