# Reviews

## 2027-01-07: the whole package, after `keep_newest`
**No bug was found.**

### What was tried
All of it ran in optimized builds of a separate program that had added the package.
- README.md's three examples print what their comments say.
- About 600,000 random edits, pastes, trims, searches, replacements and undos gave a plain string's text and positions. The texts had CR LF, NUL, byte order marks, 4-byte characters and lines of 3 to 5,000 bytes. Over half of the runs worked at the end of a rope of about 2^31, 2^32, 2^56 or `max_bytes` bytes.
- The smallest and largest Ints as positions and limits, growing past `max_bytes`, a real text of 3.2 GB, and eight tasks that edit and trim one rope at once.
- Viewers with lines of 1 to 70,000 bytes, with no breaks, and with a last line that's rewritten. At a limit of 1,000,000 bytes, each held under 1.4 MB.
- Millions of prepends, scattered keys, backspaces and forward deletes. None took over 10 µs on average.

### For the owner to decide
README.md or NOTES.md names each of these gaps, so none counts as a bug. The worst is first.
1. **A viewer that filters its log can hold hundreds of times its limit.** 20,000 times, append a batch of 800 lines of 80 bytes, delete all but the batch's first line, and call `keep_newest(1_000_000)`. With no old version kept, the text has 1 MB and the rope holds 820 MB. Joining on a slice of each batch's first 30 lines holds 27 MB. An editor meets the same thing: delete 499 of every 500 lines of 160 MB, and the 320 KB that's left still holds 160 MB. Should a small remnant be copied out of its block?
2. **Removing text by several calls of `replace_all` may free none of it.** Take 1,000 sections, each with 2,300 bytes to keep and then 20 runs of 2,250 bytes. Remove one kind of run with each of 20 calls, and keep no old version. The 2.3 MB that's left holds 47 MB, as the whole text did. Should the bound of about twice a new rope hold over a series of calls?
3. **A limit under 4 can blank the viewer.** "ab\n🦀" at 3 and "é" at 1 give an empty text. This is the open question in NOTES.md. No other answer would keep both the limit and whole characters.
