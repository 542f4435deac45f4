# What the scripts here share. The test runner sets PROGRAM, BIN and PORT.
set -e
trap 'kill "$pid" 2> /dev/null || true' EXIT

export TOKEN=0123456789abcdef0123
server="127.0.0.1:$PORT"
mib=$((1 << 20))

fail() { echo "$1"; exit 1; }

start_server() {
  TOKENS="team:$TOKEN" "$PROGRAM" --listen "$server" &
  pid=$!
  for _ in $(seq 300); do
    (exec 3<> "/dev/tcp/127.0.0.1/$PORT") 2> /dev/null && return
    sleep 0.1
  done
  fail "the server didn't start"
}

stop_server() {
  kill "$pid"
  wait "$pid" || fail "the server didn't exit cleanly on SIGTERM"
}

# Writes v1.bin and v1.map, and so on up to v3.
make_samples() {
  for n in 1 2 3; do "$BIN/team" sample "v$n.bin" "v$n.map" --release "$n"; done
}

# Writes a map for $1.bin that lists nothing.
bare() { echo "base 0" > "$1.map"; }

# Sets byte $2 of the file $1 to $3.
put_byte() { printf "\\$(printf %o "$3")" | dd of="$1" bs=1 seek="$2" conv=notrunc status=none; }

flip_bit() { put_byte "$1" "$2" $(($(od -An -tu1 -j "$2" -N 1 "$1") ^ 1)); }

publish() { "$BIN/team" publish "$1.bin" "$1.map" --server "$server"; }

# Updates the device $1, which has to download the kinds of file in $2 and end up with $3.bin.
update() {
  "$BIN/device" "$1" --server "$server" > "$1.log"
  kinds=$(sed -n 's/^downloaded \([a-z]*\):.*/\1/p' "$1.log" | paste -sd ' ')
  [ "$kinds" = "$2" ] || fail "$1 downloaded '$kinds', and not '$2'"
  cmp "$1/$(cat "$1/active").bin" "$3.bin"
}

# Fails unless the last patch for the device $1 had fewer than $2 bytes.
expect_patch_under() {
  size=$(sed -n 's/^downloaded patch: \([0-9]*\) .*/\1/p' "$1.log")
  [ "$size" -lt "$2" ] || fail "the patch for $1 has $size bytes"
}

# Prints what the server offers for the words in $1, and saves that file's blocks in $2.
fetch() {
  exec 3<> "/dev/tcp/127.0.0.1/$PORT"
  echo "OFFER $1" >&3
  read -r _ kind checksum size rest <&3
  for index in $(seq 0 $(((size - 1) / 16384))); do
    echo "BLOCK $kind $checksum $index" >&3
    read -r _ length _ <&3
    dd bs="$length" count=1 iflag=fullblock status=none <&3
  done > "$2"
  exec 3<&-
  echo "$kind $checksum $size $rest"
}

sum() { sha256sum "$1" | cut -d ' ' -f 1; }

# Takes the device $1 back, which has to leave it with $3.bin in slot $2.
go_back() {
  said=$("$BIN/device" "$1" --back)
  [ "$said" = "slot $2 is now active, with $(sum "$3.bin")" ] || fail "$1 went back with '$said'"
  cmp "$1/$(cat "$1/active").bin" "$3.bin"
}

# Fails unless the last patch for the device $1 had exactly $2 bytes.
expect_patch() {
  grep -qx "downloaded patch: $2 bytes" "$1.log" || fail "$1 didn't get a patch of $2 bytes"
}
