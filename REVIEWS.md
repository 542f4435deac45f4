# Reviews

## 2027-01-09, at 211449c
V1, V2 and V3 are the images of `team sample`. Device D began blank and was updated to V1 and then V2, so it runs V2 from slot a.

### Bugs
**1. `--back` switches from a good image to a damaged one, and reports success.**
- Input: make D with the `device` of 89a21b4, which keeps no history, as on every device from before `--back`. Flip the lowest bit of byte 100 of a.bin. Publish V3, and update D with today's `device`, which gets the whole image into slot b. Run `device D --back`.
- Right answer: it exits with 1, and stays on V3. Rule 4 says that the device always has a good image to start from, and NOTES.md that an image "that was damaged while it ran isn't gone back to". This one didn't come from the factory: the device had switched to it, and the server had no patch for it.
- What it did: it printed `slot a is now active, with e9a5e4cd…`, gave no warning and exited with 0. That's the checksum of the damaged bytes, where V2's is `f3e394fe…`.
- The same happens with today's `device` alone, if a.history is removed or cut to 30 bytes before the update.

**2. `--back` refuses an intact image that was put in by hand, if the next update was a whole image.** This is minor, since the device stays on a good image.
- Input: publish V3, and copy it over D's a.bin. Publish 5,000 random bytes with the map `base 0`, and update D, which gets the whole image. Run `device D --back`.
- Right answer: slot a is active, with V3. That's the image that D ran before, and NOTES.md says that one "that the device never switched to … counts as the update found it". It does go back if the update was a patch.
- What it did: it exited with 1, and said `slot a no longer has the image that ran before`, though a.bin was still V3.

### For the owner to decide
These are as README.md or NOTES.md describes them, but could hurt a user.
- **Should a device go back to a factory image that nothing has checked?** With only an a.bin of 4,096 bytes of 0xff, or of V1's first 1,000 bytes, an update and then `--back` made that the active image, and exited with 0.
- **Should a damaged packed copy stop updates?** After one bit was flipped in the store's packed copy of the latest image, a blank device was told `down`, "try again later", on each run. The plain image was intact, and a caller without `gzip` got it. A restart didn't help. Nor did publishing the image again, or publishing another and then this one, though each was confirmed. NOTES.md says to restore a backup.
- **Is it all right that a stopped update costs the way back?** Of 80 updates to a 32 MiB image that were sent a signal in their second half, 17 left the device on V2 with V1 overwritten, and `--back` refused. A folder in place of b.history has the same effect.
- **Should a table of addresses be followed when an entry is inserted?** A function was added to 3,999 others, and to a table of their `abs32` addresses. The patch had 231 bytes with the new entry last, and 15,352 (7,520 packed) with it first. Both were exact.

### Also tried, with no bug found
- 600 random publishes, updates, cut connections, server kills and `--back`s, against a model. Twelve callers on six devices while two others published. Resuming an image and a table. A second server on the same data, and a store's log that was damaged or cut short, each of which refuses to start.
- 250 random pairs of builds with every kind of field, and bases near 0, 2^32 and 2^64. All were exact and within the image's size, and sharing names changed no patch.
- 32 MiB images of noise, of zeros and of two or four byte values, 1.45 million shuffled functions, 2.6 million fields, and a 1-byte image. The slowest update took 4.6 s, and the server at most 0.8 GB.
- Odd maps, publishing from pipes, malformed requests, wrong tokens and asking for a map. A device reached through a link, or with a pipe in place of its image.

File permissions and power cuts weren't tried on the built programs.
