# Notes

## Open questions
- **How does a device know where its address fields are?** The spec has a patch carry only a movement table and corrections, so the device must know already. It keeps a table of fields beside its image. It downloads that once, before its first patch, and each patch brings it up to date.
- **Should images be signed?** The spec speaks only of checksums, which catch damage but not forgery. Nothing is signed or encrypted, not even the team's token, so use a network that you trust.
- **Is there more than one product?** The spec names none, so a server has one line of firmware, and every device is brought to the image that was published last.

## Rules that must always hold
1. A patch gives me exactly the new image, even where every prediction is wrong.
2. An address or a jump that no longer fits its field is never wrapped or cut short.
3. An update never takes more bytes than the whole image, and I get the whole image if the server doesn't know mine.
4. My device always has a good image to start from. An update writes only the spare slot, and switches to it only once its checksum is right.
5. A download that's cut off goes on from the blocks that I have, and a damaged block is never used.
6. Only the team can publish, and an image that the server has confirmed is never lost or changed.
