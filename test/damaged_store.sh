#!/bin/bash
# Runs the built programs after a bit has been flipped in the server's store.
source "$(dirname "$0")/helpers.bash"

# Stops the server, flips a bit in its copy of the file $1, at or just after byte $2, and starts it.
damage() {
  stop_server
  for at in $(seq "$2" $(($2 + 100))); do
    pattern=$(od -An -tx1 -j "$at" -N 16 "$1" | sed 's/ /\\x/g')
    found=$(LC_ALL=C grep -HobUaP "$pattern" data/store/*.table | cut -d : -f 1,2 | tail -n 1)
    [ -n "$found" ] && break
  done
  [ -n "$found" ] || fail "$1 isn't in the store's tables"
  flip_bit "${found%:*}" "${found#*:}"
  start_server
}

make_samples

echo "A device that lacks a damaged field table gets the whole image on its first run."
start_server
publish v1
update stranded image v1
for _ in 1 2 3; do
  head -c $((30 * mib)) /dev/urandom > noise.bin
  bare noise
  publish noise
done
publish v3
fetch "$(sum v1.bin)" v1.fields > /dev/null
damage v1.fields $(($(wc -c < v1.fields) - 200))
update stranded image v3

echo "A blank device gets the plain image if its packed copy is damaged."
stop_server
rm -r data
start_server
publish v3
fetch "$(sum v1.bin) gzip" v3.gz > /dev/null
cp v3.bin commented.bin
for _ in 1 2 3; do
  { cat v3.map; echo -n "#"; head -c $((45 * mib / 2)) /dev/urandom | base64 -w 0; } > commented.map
  publish commented
done
damage v3.gz 1000
update blank image v3
grep -q "image: $(wc -c < v3.bin) bytes$" blank.log || fail "the damaged copy was sent"

stop_server
