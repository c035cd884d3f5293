#!/bin/sh
# Tries the built program, $PROGRAM, on what only a real disk shows. It runs in an empty folder.
set -eu

retouch() { "$PROGRAM" line "$@"; }
fail() { echo "$1"; exit 1; }

umask 002
retouch setup --outlining 3 --retouching 3 --inspection 2 --spare 1

# A name that isn't UTF-8 couldn't be shown to a worker.
latin=$(printf 'caf\351.jpg')
echo photo > "$latin"
if retouch add acme "$latin" 2> err; then fail "a name that can't be printed was accepted"; fi
grep -q "can't be called" err

# The longest names that are allowed, and a Bengali one that has a zero-width joiner in it.
order=$(printf '%0200d' 1)
worker=$(printf '%0200d' 2)
long=$(printf '%0251d.jpg' 3)
bengali=$(printf 'র\342\200\215্যাক.jpg')
echo first > "$long"
head -c 20000003 /dev/urandom > "$bengali" # This takes many reads to copy.
chmod 400 "$long"
retouch add "$order" "$long" "$bengali" > /dev/null

photo=$(retouch claim outlining "$worker")
[ "$(stat -c %a "$photo")" = 664 ] || fail "the other workers can't edit the photo"

# A photo that an editor still has open for writing doesn't move on.
exec 3>> "$photo"
if retouch finish "$worker" 2> err; then fail "a photo moved on while it was being saved"; fi
grep -q 'still being saved' err
echo outlined >&3
exec 3>&-

# Nor does a link that has been put in its place.
mv "$photo" aside
ln -s "$PWD/aside" "$photo"
if retouch finish "$worker" 2> err; then fail "a link moved on as a photo"; fi
mv aside "$photo"
retouch finish "$worker" > /dev/null

for stage in outlining retouching retouching; do
  photo=$(retouch claim "$stage" "$worker")
  [ -f "$photo" ] || fail "claim printed a path that isn't the photo's"
  retouch finish "$worker" > /dev/null
done

for _ in 1 2; do
  retouch claim inspection mita > /dev/null
  retouch pass mita > /dev/null
done

# A change far into a photo is noticed, though it keeps the size and the time.
photo=line/orders/$order/passed/$order.2/$bengali
cp -p "$photo" aside
printf 'not inspected' | dd of="$photo" bs=1 seek=19999990 conv=notrunc status=none
touch -r aside "$photo"
if retouch release "$order" 2> err; then fail "a changed photo was delivered"; fi
grep -q "$order.2 has changed" err
mv aside "$photo"

# A copy of the line has new times and new inodes, which don't count as changes.
mv line old-disk
cp -R old-disk line

delivery=$(retouch release "$order")
printf 'first\noutlined\n' | cmp - "$delivery/$long"
cmp "$bengali" "$delivery/$bengali"

# A second file can't be a pipe, or have a name that's too long for the disk.
retouch add layered "$long" "$bengali" > /dev/null
second=${bengali%.jpg}.psd
head -c 20000003 /dev/urandom > "$second"
cp "$second" line/orders/layered/incoming/layered.2/
echo layers > "line/orders/layered/incoming/layered.1/${long%.jpg}.psd"
mkfifo "line/orders/layered/incoming/layered.2/${bengali%.jpg}.afphoto"
for _ in 1 2; do
  for stage in outlining retouching; do
    retouch claim "$stage" asha > /dev/null
    retouch finish asha > /dev/null
  done
  retouch claim inspection mita > /dev/null
  retouch pass mita > /dev/null
done

mkdir line/orders/layered/delivery
status=0
retouch release layered --also afphoto 2> err || status=$?
[ "$status $(grep -c 'has no second file' err)" = '1 2' ] || fail "$(cat err)"

# Nor does one go out while an editor has it open.
exec 3>> "line/orders/layered/passed/layered.2/$second"
if retouch release layered --also psd 2> err; then fail "a second file went out half saved"; fi
grep -q 'layered.2 has a second file that.s still being saved' err
exec 3>&-

delivery=$(retouch release layered --also psd)
cmp "$second" "$delivery/$second"
[ "$(ls -A "$delivery" | wc -l)" = 4 ] || fail "the delivery doesn't hold just the four files"

# The line's own path needn't be UTF-8, and is printed as it was given.
retouch add nova "$long" > /dev/null
share=$(printf 'caf\351')
mv line "$share"
photo=$("$PROGRAM" "$share" claim outlining asha)
[ "$photo" = "$share/outlining/workers/asha/nova.1/$long" ] || fail "claim misspelled the line's path"

# A pipe in place of the photo counts as losing it, and neither that nor a link holds up the sync.
rm "$photo"
mkfifo "$photo"
ln -s nowhere "$share/outlining/workers/asha/nova.1/layers.psd"
said=$("$PROGRAM" "$share" put-back asha)
[ "$said" = "nova.1 has lost its photo: see $share/orders/nova/lost/nova.1" ] || fail "$said"
[ -p "$share/orders/nova/lost/nova.1/$long" ] || fail "the folder didn't go to lost/ whole"
