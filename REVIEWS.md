# Reviews

## 2027-01-09, at 211449c
V1, V2 and V3 are the images of `team sample`. Device D began blank and was updated to V1 and then V2, so it runs V2 from slot a.

### Bugs
**1. `--back` switches from a good image to a damaged one, and reports success.**
- Input: make D with the `device` of 89a21b4, which keeps no history, as on every device from before `--back`. Flip the lowest bit of byte 100 of a.bin. Publish V3, and update D with today's `device`, which gets the whole image into slot b. Run `device D --back`.
- Right answer: it exits with 1, and stays on V3. Rule 4 says that the device always has a good image to start from, and NOTES.md that an image "that was damaged while it ran isn't gone back to". This one didn't come from the factory: the device had switched to it, and the server had no patch for it.
- What it did: it printed `slot a is now active, with e9a5e4cd…`, gave no warning and exited with 0. That's the checksum of the damaged bytes, where V2's is `f3e394fe…`.
- The same happens with today's `device` alone, if a.history is removed or cut to 30 bytes before the update.

**2. `--back` refuses an intact image that was put in by hand, if the next update was a whole image.** This is minor, since the device stays on a good image.
- Input: publish V3, and copy it over D's a.bin. Publish 5,000 random bytes with the map `base 0`, and update D, which gets the whole image. Run `device D --back`.
- Right answer: slot a is active, with V3. That's the image that D ran before, and NOTES.md says that one "that the device never switched to … counts as the update found it". It does go back if the update was a patch.
- What it did: it exited with 1, and said `slot a no longer has the image that ran before`, though a.bin was still V3.

### For the owner to decide
These are as README.md or NOTES.md describes them, but could hurt a user.
- **Should a device go back to a factory image that nothing has checked?** With only an a.bin of 4,096 bytes of 0xff, or of V1's first 1,000 bytes, an update and then `--back` made that the active image, and exited with 0.
- **Should a damaged packed copy stop updates?** After one bit was flipped in the store's packed copy of the latest image, a blank device was told `down`, "try again later", on each run. The plain image was intact, and a caller without `gzip` got it. A restart didn't help. Nor did publishing the image again, or publishing another and then this one, though each was confirmed. NOTES.md says to restore a backup.
- **Is it all right that a stopped update costs the way back?** Of 80 updates to a 32 MiB image that were sent a signal in their second half, 17 left the device on V2 with V1 overwritten, and `--back` refused. A folder in place of b.history has the same effect.
- **Should a table of addresses be followed when an entry is inserted?** A function was added to 3,999 others, and to a table of their `abs32` addresses. The patch had 231 bytes with the new entry last, and 15,352 (7,520 packed) with it first. Both were exact.

### Also tried, with no bug found
- 600 random publishes, updates, cut connections, server kills and `--back`s, against a model. Twelve callers on six devices while two others published. Resuming an image and a table. A second server on the same data, and a store's log that was damaged or cut short, each of which refuses to start.
- 250 random pairs of builds with every kind of field, and bases near 0, 2^32 and 2^64. All were exact and within the image's size, and sharing names changed no patch.
- 32 MiB images of noise, of zeros and of two or four byte values, 1.45 million shuffled functions, 2.6 million fields, and a 1-byte image. The slowest update took 4.6 s, and the server at most 0.8 GB.
- Odd maps, publishing from pipes, malformed requests, wrong tokens and asking for a map. A device reached through a link, or with a pipe in place of its image.

File permissions and power cuts weren't tried on the built programs.

## 2027-01-09, at 3fddd24
The code is as it was at the review above, so those bugs are still open. This one looked elsewhere. V1 to V5 are the images of `team sample`.

### Bugs
**1. One damaged field table on the server stops a device from ever updating.**
- Input: publish V1, and update a blank device D, which then lacks its table. Publish V2, three 30 MiB images of random bytes with the map `base 0`, and V3. The large ones make the store move V1's files from its log to data/store/*.table. Stop the server, flip one bit there in the last block of V1's field table, and start it again. Update D.
- Right answer: D gets the whole of V3. README.md says that before it makes a patch, the server checks both images "and their field tables", and otherwise "logs that and sends the whole image". It does so if the bit is in V1's image instead.
- What it did: it made the patch and offered the damaged table, though it had just logged that it couldn't read it. D exited with 1 and "it can't use its disk, so try again later" on every run, also after a restart and after V4 and V5 were published. A blank device updated meanwhile.

**2. If an image has the same data twice, a one-byte change can send the rest of the second copy.**
- Input: publish 1 MiB of random bytes twice in a row, as in an image with a backup copy, with the map `base 0`. Update a device that has it, after publishing the same image with one bit flipped in byte 100 of the second copy.
- Right answer: a patch of about 20 bytes. Nothing has moved, and NOTES.md says that what's outside functions is matched "by searching for runs of the same bytes". The patch has 19 bytes if the two halves differ, and 17 if the bit is in the first copy.
- What it did: the patch had 1,048,497 bytes. With 16 MiB twice, and the second copy's first byte changed, it had 16,777,243. With the 1 MiB copies after V1 and after V2, it had 1,048,672, against 194 if they differ.
- Zero padding has the same effect. Pad V1 and V2 with zeros to 16 MiB, and put a release number in the byte at 2 MiB. The patch has 14,680,178 bytes (14,538 packed), against 193 with 0xff as padding. All of these patches were exact.

**3. The server starts with a token that can never publish.** This is minor, since nothing is lost.
- Input: start it with `TOKENS='team:correct horse battery staple'`, and run `team publish` with that as TOKEN.
- Right answer: the image is published, or else the server or `team` says what's wrong with the token. README.md puts no limit on tokens.
- What it did: the server started as usual, and `team` exited with 1 and "the request wasn't understood". A token of 900 characters does the same.

### For the owner to decide
- **Should a run that has switched slots be able to report failure?** `device D --back > /dev/full`, as with a log on a full disk, switched and then exited with 101. A script that tries again would return to the bad release. An update also switched and exited with 1, without its last line, when the sync after the switch failed, or when download.fields was a folder that wasn't empty.
- **Should a name outrank identical code?** With functions numbered by their position, as `f1`, `f2` and so on, the patch from V1 to V2 had 5,996 bytes (5,046 packed). It had 182 if every function was renamed instead.
- **Should an update check that it can finish before it overwrites the spare slot?** With b.fields, b.history or `active` read-only, it stopped after writing b.bin, so the device could neither update nor go back. This adds to the question above about stopped updates.

### Also tried, with no bug found
- About 630 runs of an update or `--back` with a kill, an I/O error or a full disk injected at one system call, or with errors from that call on. The device always had a whole image, and the next update succeeded. Five kills while it saved a 32 MiB image left no temporary file after the next update.
- Each of the device's files as read-only, write-only or neither, and its folder as read-only or unreadable.
- A server whose disk was full or failed to sync, and one with 64 to 500 MB of memory. Devices got the right image. It refused to publish while the disk failed, and recovered without a restart.
- Slow links: updates at 2, 3.5 and 7 KB/s, and publishing at 7 to 125 KB/s for up to six minutes.
- 2,000 releases with a patch from each, after which publishing took 3.6 s. 45 releases of 32 MiB with a caller on each at once, of which the last waited 25 s.
- Images with two copies of their functions, or with a recovery image that the map doesn't list. Maps with CRLF, a byte order mark or Latin-1 in a comment.

Power cuts still haven't been tried on the built programs.
