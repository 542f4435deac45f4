#!/bin/bash
# Runs the built programs on large images in which the same data occurs many times.
source "$(dirname "$0")/helpers.bash"

make_samples

echo "An edit to the second of two copies of 16 MiB takes a small patch."
start_server
head -c $((16 * mib)) /dev/urandom > half
cat half half > twice.bin
cp twice.bin edited.bin
flip_bit edited.bin $((16 * mib))
for name in twice edited; do bare $name; publish $name; done
mkdir mirrored
cp twice.bin mirrored/a.bin
update mirrored "fields patch" edited
expect_patch_under mirrored 65
go_back mirrored a twice

echo "So does a release number in 16 MiB of zeros, after code that has moved."
for n in 1 2; do
  truncate -s $((16 * mib)) "v$n.bin"
  put_byte "v$n.bin" $((2 * mib)) "$n"
  publish "v$n"
done
mkdir padded
cp v1.bin padded/a.bin
update padded "fields patch" v2
expect_patch_under padded 301
! grep -q "patch: .*unpacked" padded.log || fail "the patch was only small once it was packed"

stop_server
