#!/bin/bash
# Runs the built server, the team's tool and many devices over real sockets.
source "$(dirname "$0")/helpers.bash"

make_samples

start_server
publish v1
update laptop image v1

echo "The system's gzip unpacks a packed image, and a caller that doesn't ask for that gets it plain."
unknown=$(printf '0%.0s' $(seq 64))
offer=$(fetch "$unknown gzip" packed.gz)
[ "$offer" = "image $(sum packed.gz) $(wc -c < packed.gz) $(sum v1.bin) gzip $(wc -c < v1.bin)" ] ||
  fail "the packed offer was '$offer'"
gzip -dc packed.gz > unpacked.bin
cmp unpacked.bin v1.bin
fetch "$unknown" plain.bin > /dev/null
cmp plain.bin v1.bin

publish v2

echo "A confirmed release outlasts a kill."
kill -9 "$pid"
wait "$pid" 2> /dev/null || true
start_server
update laptop "fields patch" v2
expect_patch_under laptop 1000

echo "A device goes back, and is then patched from the image that it went back to."
cp -r laptop regretful
go_back regretful b v1
update regretful patch v2
expect_patch regretful 182
go_back regretful b v1
publish v3
update regretful patch v3
expect_patch regretful 613
go_back regretful b v1
"$BIN/device" --help | grep -e --back > /dev/null || fail "the help doesn't mention --back"

echo "Fifty devices update at once."
updates=()
for n in $(seq 50); do
  cp -r laptop "fleet$n"
  update "fleet$n" patch v3 &
  updates+=($!)
done
for each in "${updates[@]}"; do wait "$each"; done

echo "The largest samples are padded with erased flash to 32 MiB, and their maps with blank lines."
limit=$((32 << 20))
pad() { tr '\0' "$2" < /dev/zero | head -c $((limit - $(wc -c < "$1"))) >> "$1"; }
for n in 1 2; do
  "$BIN/team" sample "large$n.bin" "large$n.map" --functions 100000 --release "$n"
  pad "large$n.bin" '\377'
  pad "large$n.map" '\n'
done
publish large1
update workstation image large1
grep -q "($limit unpacked)" workstation.log || fail "the largest image wasn't packed"
publish large2

echo "A server that's too short of memory to make the patch sends the whole image."
stop_server
STET_MEMORY=250M start_server
cp -r workstation unlucky
update unlucky image large2
stop_server
start_server
cp -r workstation no_image
cp -r workstation no_table
update workstation "fields patch" large2
expect_patch_under workstation 1000
go_back workstation b large1
go_back workstation a large2

echo "A device updates though a folder is in the place of its image, or of its field table."
rm no_image/b.bin
mkdir no_image/b.bin no_table/b.fields
update no_image image large2
update no_table "fields patch" large2

echo "An image that has nothing in common with the last is sent whole."
head -c "$limit" /dev/urandom > noise.bin
cp large2.map noise.map
publish noise
update workstation image noise
grep -q "image: $limit bytes$" workstation.log || fail "an image that doesn't shrink was packed"

echo "One more byte is refused."
echo >> noise.bin
if publish noise; then fail "an image over the limit was published"; fi

stop_server
