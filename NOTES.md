# Notes

## Rules that must always hold
1. Any series of edits gives me the same text and positions as it would on a plain string.
2. A version that I kept stays as it was, whatever I do to the others.
3. No character is split across chunks, and a byte position inside one is refused.
4. If I convert a character position to bytes and back, I get the same position.
5. No answer depends on where chunks end.
6. Edits, joins, slices, trims and conversions take logarithmic time, plus the length of any new text, however the rope was made, and even when I make the same call again and again from one old version.
7. A search in either direction finds exactly the matches that it would in a plain string, and a whole word exactly where neither neighbor is a word character. I can slice or edit at either end of each match.
8. Replace all changes just the matches that the walk shows me, and no other byte.
9. Finding a nearby match is quick in either direction, however large the rope is.
10. What's left after I trim a log is the end of the old text, unchanged, and never has more bytes than the limit. I never lose a whole line that would have fitted along with all that follows it.
11. A rope that I keep alone holds at most about ten times its text, plus 256 KB, however it was made.

## Other rules
- A position between a CR and its LF is accepted like any other, and is on the line that they end. A trim may cut there too, so "a\r\n" trimmed to 1 byte is "\n".
- Text is kept byte for byte. Line endings and a byte order mark aren't changed or dropped.
- If a range is wrong in several ways, its start is reported first, then its end, and then their order.
- An edit that changes nothing, such as inserting "", is still refused at a bad position.
- A walk is refused when it's asked for, and never partway.
- A block is freed once no version has any of its text, whether that was deleted at once or a little at a time. The exception is the last 2 KB that a version's small edits removed.
- An edit or a join may copy what's left of a block on each side of where it cuts or joins. That's under 8 KB for lines of 80 bytes, and never 12 KB.
- Once a run of added text nears 64 KB, the next edit there copies it into one block, and so does each of many branches from that version.
- A trim takes constant time if the text already fits.
- A search copies no text, and takes 9 bytes of memory for each of the pattern's.
- Replace all adds little memory where matches are few, and copies most of the text where there's one every few KB. Its result takes at most about twice as much as a new rope would, unless the old version already took more.
