#!/bin/bash
# Runs the built programs with tokens that can't be sent, and with output that is lost.
source "$(dirname "$0")/helpers.bash"

make_samples

echo "A token that can't be sent is refused with no server running, and one of 800 letters publishes."
for bad in "correct horse battery staple" "$(printf 'x%.0s' $(seq 801))"; do
  status=0
  TOKEN=$bad publish v1 2> said || status=$?
  [ $status = 2 ] && grep -q TOKEN said && ! grep -qF "$bad" said || fail "team said '$(cat said)'"
done
TOKEN=$(printf 'x%.0s' $(seq 800))
start_server
publish v1

echo "A run that has switched exits with 0, though its output is on a full disk."
update laptop image v1
publish v2
update laptop "fields patch" v2
expect_patch laptop 182
cp -r laptop regretful
"$BIN/device" regretful --back > /dev/full 2> said
grep -q "couldn't print" said || fail "going back said '$(cat said)'"
cmp "regretful/$(cat regretful/active).bin" v1.bin
publish v3
"$BIN/device" laptop --server "$server" > /dev/full 2>&1
cmp "laptop/$(cat laptop/active).bin" v3.bin

stop_server
