#!/bin/bash
# Runs the built programs with a damaged store, repeated data, lost output and odd tokens.
source "$(dirname "$0")/helpers.bash"

mib=$((1 << 20))

put_byte() { printf "\\$(printf %o "$3")" | dd of="$1" bs=1 seek="$2" conv=notrunc status=none; }

flip_bit() { put_byte "$1" "$2" $(($(od -An -tu1 -j "$2" -N 1 "$1") ^ 1)); }

# Stops the server, flips a bit in its copy of the file $1, at or just after byte $2, and starts it.
damage() {
  stop_server
  for at in $(seq "$2" $(($2 + 100))); do
    pattern=$(od -An -tx1 -j "$at" -N 16 "$1" | sed 's/ /\\x/g')
    found=$(LC_ALL=C grep -HobUaP "$pattern" data/store/*.table | cut -d : -f 1,2 | tail -n 1)
    [ -n "$found" ] && break
  done
  [ -n "$found" ] || fail "$1 isn't in the store's tables"
  flip_bit "${found%:*}" "${found#*:}"
  start_server
}

fresh_server() {
  stop_server
  rm -r data
  start_server
}

bare() { echo "base 0" > "$1.map"; }

for n in 1 2 3; do "$BIN/team" sample "v$n.bin" "v$n.map" --release "$n"; done

echo "A token that can't be sent is refused with no server running, and one of 800 letters publishes."
for bad in "correct horse battery staple" "$(printf 'x%.0s' $(seq 801))"; do
  status=0
  TOKEN=$bad publish v1 2> said || status=$?
  [ $status = 2 ] && grep -q TOKEN said && ! grep -qF "$bad" said || fail "team said '$(cat said)'"
done
TOKEN=$(printf 'x%.0s' $(seq 800))
start_server
publish v1

echo "A run that has switched exits with 0, though its output is on a full disk."
update laptop image v1
publish v2
update laptop "fields patch" v2
expect_patch laptop 182
cp -r laptop regretful
"$BIN/device" regretful --back > /dev/full 2> said
grep -q "couldn't print" said || fail "going back said '$(cat said)'"
cmp "regretful/$(cat regretful/active).bin" v1.bin
publish v3
"$BIN/device" laptop --server "$server" > /dev/full 2>&1
cmp "laptop/$(cat laptop/active).bin" v3.bin

echo "A device that lacks a damaged field table gets the whole image on its first run."
fresh_server
publish v1
update stranded image v1
for _ in 1 2 3; do
  head -c $((30 * mib)) /dev/urandom > noise.bin
  bare noise
  publish noise
done
publish v3
fetch "$(sum v1.bin)" v1.fields > /dev/null
damage v1.fields $(($(wc -c < v1.fields) - 200))
update stranded image v3

echo "A blank device gets the plain image if its packed copy is damaged."
fresh_server
publish v3
fetch "$(sum v1.bin) gzip" v3.gz > /dev/null
cp v3.bin commented.bin
for _ in 1 2 3; do
  { cat v3.map; echo -n "#"; head -c $((45 * mib / 2)) /dev/urandom | base64 -w 0; } > commented.map
  publish commented
done
damage v3.gz 1000
update blank image v3
grep -q "image: $(wc -c < v3.bin) bytes$" blank.log || fail "the damaged copy was sent"

echo "An edit to the second of two copies of 16 MiB takes a small patch."
fresh_server
head -c $((16 * mib)) /dev/urandom > half
cat half half > twice.bin
cp twice.bin edited.bin
flip_bit edited.bin $((16 * mib))
for name in twice edited; do bare $name; publish $name; done
mkdir mirrored
cp twice.bin mirrored/a.bin
update mirrored "fields patch" edited
expect_patch_under mirrored 65
go_back mirrored a twice

echo "So does a release number in 16 MiB of zeros, after code that has moved."
for n in 1 2; do
  truncate -s $((16 * mib)) "v$n.bin"
  put_byte "v$n.bin" $((2 * mib)) "$n"
  publish "v$n"
done
mkdir padded
cp v1.bin padded/a.bin
update padded "fields patch" v2
expect_patch_under padded 301
! grep -q "patch: .*unpacked" padded.log || fail "the patch was only small once it was packed"

stop_server
