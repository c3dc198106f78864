# Notes

## Open questions
- **Is a chunk of up to 64 KB small enough?** The spec asks for small chunks, and leaves their size to the builder. A cut copies no text, and a search reads at most about 2 KB. But large blocks have two costs in memory, which smaller ones would reduce:
  - Any part of a block keeps all of it alive. Keeping one line from each of 10,000 blocks, by `line` or by deleting the rest, holds 647 MB for 0.8 MB of text. Copying slices and lines of up to 2 KB brings that to 2 MB for `line`, though not for deletions, and makes drawing screens in bench/load.stet about 40% slower.
  - The edit that gathers a run of added text copies up to 64 KB, and does so again each time that it's made from the same version. 10,000 one-byte edits of such a version, all kept, hold 649 MB.
- **Should `text()` refuse a rope that's too large for memory?** The spec doesn't say. It ends the program, as any string of that size would, and so does printing the rope. Refusing would need a limit from the caller, who can already check `byte_count()`.
- **Should a lone CR, or one of Unicode's separators, end a line?** The spec leaves it to the builder. Here only LF does, so CR LF is one break. An editor that has to agree with a language server about files with lone CRs would need more.
- **Which unit do edits and slices take?** The spec doesn't say. They take bytes, as Stet's strings do, and a caller with a character or a line position converts it first.

## Rules that must always hold
1. Any series of edits gives me the same text and positions as it would on a plain string.
2. A version that I kept stays as it was, whatever I do to the others.
3. No character is split across chunks, and a byte position inside one is refused.
4. If I convert a character position to bytes and back, I get the same position.
5. No answer depends on where chunks end.
6. Edits, slices and conversions take logarithmic time, plus the length of any new text, however the rope was made.

## Other rules
- A position between a CR and its LF is accepted like any other, and is on the line that they end.
- Text is kept byte for byte. Line endings and a byte order mark aren't changed or dropped.
- If a range is wrong in several ways, its start is reported first, then its end, and then their order.
- An edit that changes nothing, such as inserting "", is still refused at a bad position.
- A block is freed once no version has any of its text, whether that was deleted at once or a little at a time. The exception is the last 2 KB that a version's small edits removed.
