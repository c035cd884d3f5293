# Reviews

## 2027-01-08, at 1bd44e5
Tried on the built program: odd names of photos, orders and second files; the edges of `--also` and of
times; the largest limits; links, pipes and a line inside an image; closed and full outputs; a limit on
file size; a photo that's opened for writing during `finish`; and 5,000 orders with 45,000 photos, where
each command tried took 0.2 s or less. `pass` and `release --also` were killed or given a disk error at
about 1,000 points, and running them again gave the right delivery each time. Not tried: real power
cuts, network disks and separate accounts.

### Bugs
Both start from a line whose order acme has one photo, a.jpg, which has passed with a.psd beside it.

**1. A `release` that fails deletes the only copy of a retouched photo.** The office has begun to gather
the delivery by hand:

```sh
mkdir line/orders/acme/delivery
mv line/orders/acme/passed/acme.1/a.jpg line/orders/acme/delivery/
retouch line release acme
```

- Right: it fails and leaves delivery/a.jpg alone, as it does for an a.psd that was moved there, or for
  an invoice. Rule 6 in NOTES.md says that no photo is lost. NOTES.md lets `release` replace a file
  there, but here it has nothing to replace it with.
- Seen: it exits with 3, saying just `…/passed/acme.1/a.jpg: no such file or folder`. delivery/ is gone,
  and the retouched photo is nowhere on the line. If several were moved, all are deleted. The board
  still says "ready to deliver". A refusal with exit code 1, by `--also png`, deletes it too.
- The same happens with no delivery made by hand. Kill `release acme --also psd` after its copying, and
  then delete or overwrite the photo in passed/, or overwrite a.psd there. The next run deletes the
  last copy of what the inspector passed. For an overwritten file, it then says to restore it.

**2. A delivery that's changed while `release` runs goes out without warning.** This is less likely, since
someone has to touch the draft, as a file browser does by leaving Thumbs.db. Here `flock` stands in for
a long copy or a busy line:

```sh
d=line/orders/acme/delivery
flock -s line/lock sh -c "sleep 1; echo blur > $d/a.jpg; rm $d/a.psd; touch $d/Thumbs.db" &
sleep 0.1; retouch line release acme --also psd
```

- Right: a refusal, as for the same changes in passed/, or a delivery of just a.jpg and a.psd as they
  passed. Rules 7 and 11 promise the inspector's bytes, every second file, and nothing else.
- Seen: it exits with 0 and closes the order. The delivery has Thumbs.db, an a.jpg that holds "blur",
  and no a.psd.

### For the owner to decide
Each of these was seen. None breaks a written rule, but each could hurt.
- `release acme --also psd --also png` exits with 0, delivers no psd, and closes the order, so it can't
  be run again. Should a second `--also` be refused?
- A second file that's empty, or half written and still open in its editor, passes and is delivered
  like that. A photo in that state is refused. Should a second file be?
- `add` takes a photo that's still being uploaded, if the upload has paused, and keeps the first part.
- If an image passed before second files had checksums, its psd can be overwritten afterwards and is
  still delivered. This is already an open question in NOTES.md.
- A photo that someone has edited by hand in orders/acme/delivery/ is replaced by the one in passed/,
  with no warning, and the edit is lost.
- For a photo called sent-back.jpg, `--also txt` sends the inspector's note to the customer.
- Removing an order's folder, for want of a way to cancel it, leaves its images uncounted. Three such
  images sat in retouching's queue while the board showed 0/2.

## 2027-01-08, second review, at de25208
The code is the same as above, so the two bugs there are still open. Tried on the built program:
- 80,000 random commands, with changing limits and due times, lost photos and names that look like
  images' folders, against a model of the queues. Every claim and delivery matched, and no line jammed.
- 30 workers, two offices and two boards at once, for 49,000 commands, 939 of which were killed. No
  stage went over its limit, no command took over 1 s, and all 394 deliveries were right.
- Running from folders inside the line; copied, renamed, linked and reopened orders; files cut short;
  signals; leases; files dated 1902 and 2400; a 4.6 GB photo; and the kind of rename that NFS lacks.
- Permissions. Other accounts were imitated, by giving the files another owner and running without
  root's capabilities.

Still not tried: real power cuts, network disks and separate accounts.

### Bug
**3. A worker can't hand an image over from inside its folder.** That's a natural place to be while
editing. With an order waiting to be started:

```sh
line=$PWD/line
cd "$(dirname "$(retouch "$line" claim outlining asha)")"
retouch "$line" finish asha
```

- Right: `acme.1 is waiting for retouching`, as it prints after `cd ..`. README.md says that a worker
  can always finish the image that they hold, and rule 3 that an inspector can always send one back.
  Neither says where to run the command, nothing is wrong with the files, and `mv` works from there.
- Seen: it exits with 3, and the worker keeps the image and its places. It prints `Limits: denied a
  write to "…/asha/acme.1", because it contains the working folder, and a path that starts with ..
  would then point somewhere else`, and then `retouch: …/asha/acme.1: access is denied`. A worker could
  take that for the stage's limits, or for a wrong permission.
- `pass`, `reject` and `put-back` fail in the same way, after `pass` has saved its checksum or `reject`
  its note. So does `release acme` from in or below orders/acme/, after it has copied the whole order.
  Nothing is lost.

### For the owner to decide
Each of these was seen, and could hurt.
- **With separate accounts, one image with the wrong permissions blocks its stage.** Umask 002 doesn't
  prevent it, since `cp -a` keeps a copy's modes, and the worker who did it can still `finish`. Should
  `finish` refuse, or the image step aside as one with a lost photo does?
  - If its folder has mode 755, as after `cp -a ~/work/. FOLDER`, everyone else's `claim` at the next
    stage exits with 3, though a good image waits behind it. The board shows nothing wrong.
  - If its photo has mode 600, the next worker's `finish` exits with 3, and after `put-back` it's handed
    out first again. With one place at inspection, nobody could claim the image behind it.
- **`put-back` hands on a photo that's still being saved,** which `finish` has just refused. Rafi's save
  was open, the image was put back, and Sumi claimed it and saved her work in place. The rest of Rafi's
  save then overwrote part of hers, and she finished it with no warning. Should `put-back` refuse too?
- With separate accounts, `finish` also accepts a half-saved photo if an earlier worker owns the file,
  as they will after any save in place. NOTES.md names this gap, but there it would be the usual case.
- `retouch line add *.jpg`, with the order's name forgotten, exits with 0. It adds an order called
  a.jpg that has every photo but that one. Should a name that's also a file here be refused?
- An order whose folder is moved elsewhere, with a link left in its place, drops off the board without
  warning. Its three images at the stages weren't counted, and a worker who held one was told that they
  hadn't claimed any. Renaming an order's folder also leaves its images uncounted.
- A backup such as "orders/acme - Copy" shows as an order whose photos are all missing, and adds to PACE.
- A private folder in orders/ or in a stage's workers/ stops `claim` and the board with exit code 3,
  though NOTES.md says that strays are ignored. The program can't tell that it's a stray.
- If sent-back.txt has been made read-only, `reject` exits with 3 for that image, despite rule 3.
- If a late save recreates an image's folder at the desk after `finish`, the whole line stops. It says
  to "remove one of them", though each may hold work that the other lacks.
