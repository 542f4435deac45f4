# Notes

## Open questions
- **Should a factory image that the first program with `--back` patched still be gone back to?** That program's history is the same whether it patched the image or replaced a damaged one. Rule 13 outranks going back, so such a device refuses until an update has switched its slots again.

## Rules that must always hold
1. A patch gives me exactly the new image, even where every prediction is wrong.
2. An address or a jump that no longer fits its field is never wrapped or cut short.
3. An update never takes more bytes than the whole image as it would be sent to me, packed or plain, and I get the whole image if the server doesn't know mine.
4. My device always has a good image to start from. An update writes only the spare slot, and switches to it only once its checksum is right. That holds even if it can't read its image or its field table. Going back also switches only to a slot whose checksum is right.
5. A download that's cut off goes on from the blocks that I have, and a damaged block is never used.
6. Only the team can publish, and an image that the server has confirmed is never lost or changed.
7. No reply gives away a map's text, or the name of a function in one.
8. If a release only adds, only removes or only reorders functions, and no two have the same code, their sharing names doesn't make my patch larger.
9. Saying `gzip` never makes my update take more bytes, and I end up with exactly the same image.
10. A device that doesn't say `gzip` is never offered a packed file, whatever other devices have asked for.
11. Going back changes neither image, and costs me no field table and no block that I've already downloaded.
12. After going back, an update still gives me exactly the latest image.
13. Going back never starts me from an image that nothing has checked.
14. While the server's latest image is sound, no damaged field table, patch or packed copy keeps me from getting exactly that image.
15. Changing a few bytes in place gives me a small patch, however often the same data occurs in the image.
16. A run that reports failure has left me on the same slot, unless a signal ended it, or the disk failed during the switch itself and it says so.

## Other rules
- Publishing an older image again rolls every device back to it, since a repeated release and a rollback are the same request. Publishing an image with another map replaces its map.
- A release is refused with `down` if the server has one of its files already, and the disk has damaged that. Publishing doesn't mend a damaged store, which has to be restored from a backup.
- Images are kept for good, so a device with any of them can be patched straight to the latest.
- A patch is removed when a later release is published. A device that was fetching it is told `missing`, and its next run gets a new offer.
- An update is one run of a device, on one connection. If a release after its field table would take it past the size of the whole image as that would be sent, it's told `missing` too, and stops. Rule 3 has no exception, though the next run fetches the file that was refused.
- Rule 3 counts the sizes of the files in an update as they're sent, and not the protocol's lines or a damaged block that's sent again. Each offer's limit goes by whether that request says `gzip`.
- If a patch is exactly as large as the image, each as it would be sent, the image is sent. A patch that's no smaller than the image before packing is never used.
- A file is packed when an offer to a caller that says `gzip` first depends on it. The server saves the copy, or that the file doesn't shrink, and packs one file at a time. Callers that need the same file share one attempt.
- If the server can't make or save a packed copy, or a caller has waited 20 s for one, it logs that and treats the file as one that doesn't shrink, for that offer. The next offer tries again.
- If an image was counted as plain when a caller that says `gzip` was offered its table, it still is when that caller comes back for the patch. Otherwise a late packed copy could stop the update.
- A release removes the packed copies of all but the latest image and the field tables of the other images. A caller that was fetching one is told `missing`. A file that's needed again, as after a rollback, is packed again.
- Like the system's gzip, a device accepts several gzip streams in a row, and zeros after the last.
- A device exits with 1 if a packed file's plain size is 0 or over 32 MiB, or if it isn't valid gzip or unpacks to any other size. Its slots and tables are then as they were before that download.
- A device that lacks its field table fetches all of it before a patch, even for a tiny change. One that has just been given a whole image lacks it.
- If the server lacks the memory to make a patch, can't save it, or finds that an image or its fields no longer match their checksums, it logs that and offers the whole image.
- Before the server offers a table, a patch or a packed copy, it reads that back, and for a table the patch too. It remembers a sound file until it restarts, a release is published or a request finds that the store has failed. So only damage that comes after that reading can fail a run.
- If a file doesn't read back, the server logs that and does without it for that offer, and the next offer reads it again. A packed copy counts as plain, and a plain table or patch gives way to the whole image. A device that has its own table is still patched. Nothing is made again.
- The server makes one patch at a time. Callers that are waiting for the same patch share one attempt at it, and if that fails, the next caller causes another. A caller that has waited 45 s for its patch is told `busy`.
- Functions are matched by name, then by body, and what's left by searching for runs of the same bytes. Among functions that share a name, those with the same code, apart from what their address fields hold, are paired wherever they lie, and only the rest in order. The same code has the same kinds of field in the same places.
- Where a run of bytes occurs more than once, the search prefers the copy that went as far as the code or data beside it. Each copy in the old image is used at most once, so a release that has more copies or more zero padding sends the extra bytes.
- If two images have the same size and few bytes differ, the server also tries a patch in which nothing moves, and uses the smaller.
- An address that points outside all the moved code and data is predicted to stay the same.
- An image can't be empty.
- White space in a token is any of Unicode's, even at either end. A token with both faults is refused for that.
- A device switches to the new slot as soon as it has checked it, and leaves the old image in the other.
- After a field table, a device takes only a patch. If it's offered a second table or a whole image, it exits with 1, and the next run takes that offer.
- A device asks for a damaged block three times in all. It doesn't reconnect by itself: it exits with 1, and the next run resumes.
- A device with no file `active` starts from slot a. If that file can't be read or names no slot, the device refuses to update.
- An active image or its field table that can't be read counts as missing, whatever the cause, unless it's a symbolic link. The device names it on standard error, and exits with 0 if the update succeeds.
- The device doesn't try to replace an active slot's field table that it can't read. It keeps the one that it fetched in `download.fields` until the update is done, so that the patch can resume.
- A block of an unfinished download that can't be read back is fetched again.
- Until it has switched, an update stops at a file that it can't write or remove, and at a spare slot that it can't read back.
- A device's folder may be reached through a symbolic link, but an update stops if a file that it needs there is one.
- An update or `--back` waits up to a minute for another of either on the same device.
- Each switch of slots first saves the checksums of the image that it goes to, and of the one that it leaves if that was checked. If they're missing, damaged or can't be read, `--back` refuses, and an update goes on without them.
- An image that the device left counts by the checksum that it had when the device switched to it, so one that was damaged while it ran isn't gone back to. One that the update patched counts as the update found it. `--back` says that it has no checked image whether the slot never held one or has changed since, as it can't always tell which.
- `--back` doesn't read the active image, so it works though that's damaged or can't be read.
- `--back` doesn't create a folder that isn't there.
- A run that's up to date has switched nothing, so it still exits with 101 if it can't print that.
- If the disk fails as an update or `--back` switches, the device puts `active` back. If that fails too, it exits with 1 and says that either slot may be active.
