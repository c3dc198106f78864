# Notes

## Open questions
- **Is a chunk of up to 64 KB small enough?** The spec asks for small chunks, and leaves their size to the builder. An edit doesn't copy a large chunk, and a search reads at most about 2 KB of one. But a short slice keeps its whole block of up to 64 KB alive.
- **Should a lone CR, or one of Unicode's separators, end a line?** The spec leaves it to the builder. Here only LF does, so CR LF is one break. An editor that has to agree with a language server about files with lone CRs would need more.
- **Which unit do edits and slices take?** The spec doesn't say. They take bytes, as Stet's strings do, and a caller with a character or a line position converts it first.

## Rules that must always hold
1. Any series of edits gives me the same text and positions as it would on a plain string.
2. A version that I kept stays as it was, whatever I do to the others.
3. No character is split across chunks, and a byte position inside one is refused.
4. If I convert a character position to bytes and back, I get the same position.
5. No answer depends on where chunks end.
6. Edits, slices and conversions take logarithmic time, plus the length of any new text, however the rope was made.

## Other rules
- A position between a CR and its LF is accepted like any other, and is on the line that they end.
- Text is kept byte for byte. Line endings and a byte order mark aren't changed or dropped.
- If a range is wrong in several ways, its start is reported first, then its end, and then their order.
- An edit that changes nothing, such as inserting "", is still refused at a bad position.
