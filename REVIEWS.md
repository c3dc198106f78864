# Reviews

## 2027-01-07: the whole package, after `keep_newest`
**No bug was found.**

### What was tried
All of it ran in optimized builds of a separate program that had added the package.
- README.md's three examples print what their comments say.
- About 600,000 random edits, pastes, trims, searches, replacements and undos gave a plain string's text and positions. The texts had CR LF, NUL, byte order marks, 4-byte characters and lines of 3 to 5,000 bytes. Over half of the runs worked at the end of a rope of about 2^31, 2^32, 2^56 or `max_bytes` bytes.
- The smallest and largest Ints as positions and limits, growing past `max_bytes`, a real text of 3.2 GB, and eight tasks that edit and trim one rope at once.
- Viewers with lines of 1 to 70,000 bytes, with no breaks, and with a last line that's rewritten. At a limit of 1,000,000 bytes, each held under 1.4 MB.
- Millions of prepends, scattered keys, backspaces and forward deletes. None took over 10 µs on average.

### For the owner to decide
README.md or NOTES.md names each of these gaps, so none counts as a bug. The worst is first.
1. **A viewer that filters its log can hold hundreds of times its limit.** 20,000 times, append a batch of 800 lines of 80 bytes, delete all but the batch's first line, and call `keep_newest(1_000_000)`. With no old version kept, the text has 1 MB and the rope holds 820 MB. Joining on a slice of each batch's first 30 lines holds 27 MB. An editor meets the same thing: delete 499 of every 500 lines of 160 MB, and the 320 KB that's left still holds 160 MB. Should a small remnant be copied out of its block?
2. **Removing text by several calls of `replace_all` may free none of it.** Take 1,000 sections, each with 2,300 bytes to keep and then 20 runs of 2,250 bytes. Remove one kind of run with each of 20 calls, and keep no old version. The 2.3 MB that's left holds 47 MB, as the whole text did. Should the bound of about twice a new rope hold over a series of calls?
3. **A limit under 4 can blank the viewer.** "ab\n🦀" at 3 and "é" at 1 give an empty text. This is the open question in NOTES.md. No other answer would keep both the limit and whole characters.

## 2027-01-07: a second look, at other builds and at how callers use it
**No bug was found.**

### What was tried
This looked where the review above didn't, mostly from a separate program that had added the package.
- **Other builds.** About 940,000 random edits, trims, searches and undos, some at the ends of chunks, gave a plain string's answers. They ran in plain, `--dev`, `--min`, `--no-avx512`, JavaScript and Wasm builds. Ropes of over 2^62 bytes were edited in JavaScript, in Wasm and with a stack of 64 KB. No ARM build was run.
- **A rope given its own parts.** Inserting its own chunk, searching for it, joining a rope to itself, copying a walk partway, editing during a walk, and using a rope after a refused edit.
- **Ropes inside other values.** Equal texts with different chunks are equal in lists, records, variants, optionals and a Map's values. A rope as a Set's key doesn't compile.
- **Stopped tasks.** 598 tasks were stopped for time or memory while they edited a shared rope, and it stayed as it was. A search or `==` of a huge rope can be stopped too.
- **Work on every line,** such as commenting out, stripping CRs, moving, reversing, overtyping and typing at 100 cursors. 1,000,000 lines took about ten times as long as 100,000. An edit on each line left a rope with up to 4.5 times a new one's memory.
- **Shipping.** `stet release` passes for the package and for a caller with claims of its own, and so does the caller's `stet prove deps`. The demo and the three benchmarks run.

### For the owner to decide
README.md names each of these gaps, so none counts as a bug. The worst is first.
1. **Replacing a whole word silently misses it in ordinary prose.** Take a byte order mark and then `cat, “cat”, cat—dog, cat’s, cat !, cat`, with a no-break space before the "!". `replace_all` with `whole_words` changes only the last "cat", and counts 1. With ASCII punctuation and no mark there are 6 matches. So a word that starts a file with a byte order mark is never found as a whole word. The ticket for searches asked for this rule. Should the mark, and punctuation and spaces outside ASCII, end a word?
2. **Collecting lines newest first takes 100 times their size.** From 1,000 ropes of 1,000 lines of 80 bytes, take every 100th line, and drop each rope. With `found = rope.line(n).concat(found)`, the 800 KB that's collected keeps all 80 MB alive, and the program peaks at 85 MB. With `found.concat(rope.line(n))`, it holds under 1 MB. This is gap 1 above, but it takes no deletion, and only the order of the join differs. Should both orders free the source?
3. **At one version in a long run of appends, every next append costs 64 KB.** Append 1,600 lines of 80 bytes to an empty rope, and keep 10,000 versions that each add one line to that one. The program peaks at 670 MB. After 1,599 lines it's 22 MB, and after 1,601 it's 14 MB. Only a caller that keeps many branches of one version would notice. Is that cost acceptable?
