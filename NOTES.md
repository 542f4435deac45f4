# Notes

## Rules that must always hold
1. A patch gives me exactly the new image, even where every prediction is wrong.
2. An address or a jump that no longer fits its field is never wrapped or cut short.
3. An update never takes more bytes than the whole image as it would be sent to me, packed or plain, and I get the whole image if the server doesn't know mine. Saying `gzip` never makes it take more bytes, and I end up with exactly the same image.
4. A device that doesn't say `gzip` is never offered a packed file, whatever other devices have asked for.
5. My device always has a good image to start from. An update writes only the spare slot, even if it can't read its image or its field table. The device switches only to a slot whose checksum is right, and never goes back to an image that nothing has checked.
6. Going back changes neither image, and costs me no field table and no block that I've already downloaded. The next update gives me exactly the latest image.
7. A run that reports failure has left me on the same slot, unless a signal ended it, or the disk failed during the switch itself and it says so.
8. A download that's cut off goes on from the blocks that I have, and a damaged block is never used.
9. Only the team can publish, and an image that the server has confirmed is never lost or changed.
10. No reply gives away a map's text, or the name of a function in one.
11. While the server's latest image is sound, no damaged field table, patch or packed copy keeps me from getting exactly that image. The exception is damage that also hits the store's own records, since the server then doesn't start.
12. If a release only adds, only removes or only reorders functions, and no two have the same code, their sharing names doesn't make my patch larger.
13. Changing a few bytes in place gives me a small patch, however often the same data occurs in the image.

## Other rules
These are the ones that neither SPEC.md nor README.md gives.

### Publishing
- An image can't be empty. Publishing one again with another map replaces its map.
- A release is refused with `down` if the server has one of its files already, and the disk has damaged that.
- A release removes the patches to the one before it, and a caller that was fetching one is told `missing`. It keeps only the packed copies of its own image and of the other images' field tables. A file that's needed again, as after a rollback, is packed again.
- White space in a token is any of Unicode's, even at either end. A token that's also too long is refused for its white space.

### Offers
- Rule 3 counts the files of one run on one connection, and not the protocol's lines or a damaged block that's sent again. Each offer's limit goes by whether that request says `gzip`. If the rule stops an update after its field table, the next run fetches the file that was refused.
- The server makes a patch or a packed copy when an offer first depends on it, and makes one of each at a time. It remembers that a file doesn't shrink. If an attempt fails, as for lack of memory or of room, the next offer tries again.
- A caller that has waited 45 s for a patch is told `busy`. After 20 s for a packed copy, the file counts as plain for that offer.
- If an image counted as plain when a caller that says `gzip` was offered its table, it still does when that caller comes back for the patch. Otherwise a late packed copy could stop the update.
- The server remembers that a file is sound until it restarts, a release is published or a request finds that the store has failed. It reads a damaged file again for each offer, and never makes it again. A device that has its own table is patched though the server's is damaged.

### Patches
- Functions are matched by name, then by body, and what's left by searching for runs of the same bytes. Among functions that share a name, those with the same code are paired first, wherever they lie. The same code has the same kinds of field in the same places.
- Where a run of bytes occurs more than once, the search prefers the copy that went as far as the code or data beside it. Each copy in the old image is used at most once, so a release that has more copies or more zero padding sends the extra bytes.
- If two images have the same size and few bytes differ, the server also tries a patch in which nothing moves, and uses the smaller.
- An address that points outside all the moved code and data is predicted to stay the same.

### A device's downloads
- A device that lacks its field table, as it does after a whole image, fetches all of it before even a tiny patch. If it's then offered anything but a patch, it exits with 1, and the next run takes that offer.
- A device asks for a damaged block three times in all, and fetches again one that it can't read back. It doesn't reconnect by itself, but exits with 1.
- Like the system's gzip, a device accepts several gzip streams in a row, and zeros after the last. It exits with 1 if a packed file's plain size is 0 or over 32 MiB, or if it isn't valid gzip or unpacks to any other size. Its slots and tables are then as they were before that download.

### A device's folder
- A device with no file `active` starts from slot a. If that file can't be read or names no slot, the device refuses to update.
- The folder may be reached through a symbolic link, but an update stops if a file that it needs there is one. Until it has switched, it also stops at any file that it can't write or remove.
- The device doesn't try to replace an active slot's field table that it can't read. It keeps the one that it fetched in `download.fields` until the update is done, so that the patch can resume.
- An update or `--back` waits up to a minute for another of either on the same device.
- If the active slot's history is missing, damaged or can't be read, `--back` refuses, and an update goes on without it.
- An image that was damaged while it ran isn't gone back to. `--back` doesn't read the active image, so it can leave one that's damaged or can't be read.
- `--back` doesn't create a folder that isn't there.
- A run that's up to date has switched nothing, so it exits with 101 if it can't print that.
