# Reviews

## 2027-01-08, at 1bd44e5
Tried on the built program: odd names of photos, orders and second files; the edges of `--also` and of
times; the largest limits; links, pipes and a line inside an image; closed and full outputs; a limit on
file size; a photo that's opened for writing during `finish`; and 5,000 orders with 45,000 photos, where
each command tried took 0.2 s or less. `pass` and `release --also` were killed or given a disk error at
about 1,000 points, and running them again gave the right delivery each time. Not tried: real power
cuts, network disks and separate accounts.

### Bugs
Both start from a line whose order acme has one photo, a.jpg, which has passed with a.psd beside it.

**1. A `release` that fails deletes the only copy of a retouched photo.** The office has begun to gather
the delivery by hand:

```sh
mkdir line/orders/acme/delivery
mv line/orders/acme/passed/acme.1/a.jpg line/orders/acme/delivery/
retouch line release acme
```

- Right: it fails and leaves delivery/a.jpg alone, as it does for an a.psd that was moved there, or for
  an invoice. Rule 6 in NOTES.md says that no photo is lost. NOTES.md lets `release` replace a file
  there, but here it has nothing to replace it with.
- Seen: it exits with 3, saying just `…/passed/acme.1/a.jpg: no such file or folder`. delivery/ is gone,
  and the retouched photo is nowhere on the line. If several were moved, all are deleted. The board
  still says "ready to deliver". A refusal with exit code 1, by `--also png`, deletes it too.
- The same happens with no delivery made by hand. Kill `release acme --also psd` after its copying, and
  then delete or overwrite the photo in passed/, or overwrite a.psd there. The next run deletes the
  last copy of what the inspector passed. For an overwritten file, it then says to restore it.

**2. A delivery that's changed while `release` runs goes out without warning.** This is less likely, since
someone has to touch the draft, as a file browser does by leaving Thumbs.db. Here `flock` stands in for
a long copy or a busy line:

```sh
d=line/orders/acme/delivery
flock -s line/lock sh -c "sleep 1; echo blur > $d/a.jpg; rm $d/a.psd; touch $d/Thumbs.db" &
sleep 0.1; retouch line release acme --also psd
```

- Right: a refusal, as for the same changes in passed/, or a delivery of just a.jpg and a.psd as they
  passed. Rules 7 and 11 promise the inspector's bytes, every second file, and nothing else.
- Seen: it exits with 0 and closes the order. The delivery has Thumbs.db, an a.jpg that holds "blur",
  and no a.psd.

### For the owner to decide
Each of these was seen. None breaks a written rule, but each could hurt.
- `release acme --also psd --also png` exits with 0, delivers no psd, and closes the order, so it can't
  be run again. Should a second `--also` be refused?
- A second file that's empty, or half written and still open in its editor, passes and is delivered
  like that. A photo in that state is refused. Should a second file be?
- `add` takes a photo that's still being uploaded, if the upload has paused, and keeps the first part.
- If an image passed before second files had checksums, its psd can be overwritten afterwards and is
  still delivered. This is already an open question in NOTES.md.
- A photo that someone has edited by hand in orders/acme/delivery/ is replaced by the one in passed/,
  with no warning, and the edit is lost.
- For a photo called sent-back.jpg, `--also txt` sends the inspector's note to the customer.
- Removing an order's folder, for want of a way to cancel it, leaves its images uncounted. Three such
  images sat in retouching's queue while the board showed 0/2.
