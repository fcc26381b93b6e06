# Notes

## Open questions
None.

## Rules that must always hold
1. No byte of a private field is left in the message, even if a public field reaches it too, and whatever full size is given. The bytes that `last N` shows count as a public field, and they're at most N bytes of the value, and never more than half of it. A run has no items if its count didn't wholly arrive but lies within the full size.
2. Whatever the schema doesn't explain is erased: padding, unused space and leftovers.
3. The message keeps its length, and the public bytes that are kept stay where they were, unchanged.
4. The result still parses, if its root is whole. A count that isn't zeroed is only ever lowered, and only to items that are wholly there.
5. Under one key, the same text always gets the same stand-in, in every release of the package. So does the same integer, under one byte order. The exceptions are under "Stand-ins", below.
6. The tally accounts for every byte, once.
7. No message, however damaged, crashes or hangs the app that's reporting it. Under the default budget, overlapping structs don't make the time grow as the message's size times a struct's fields.
8. No message makes a call take more memory than its budget allows. That covers all that the call has allocated at any one time, including its faults, but not the report's classes or a fixed 4 KB.
9. A message is scrubbed just as it would be with no limit, or else erased whole and reported as over budget, so nothing private survives either way. Whether it fits depends only on the schema, the message, its full size and the budget, and what fits one budget fits every larger one.
10. Ordinary records fit. What a sound one needs of the budget follows its offsets, counts, tags and replaceable values, and not its public bytes, its leftovers or how its structs are nested, unless they overlap. The log in bench/main.stet, sound or cut anywhere, fits 64 times its full size.
11. Wherever a sound message is cut, if its fields don't overlap, no byte is kept that scrubbing the whole message would have erased or replaced, and a dropped item hides nothing of the items that are kept.
12. A full size that's no more than the message's length changes nothing, and no time or memory goes on the part that never arrived.
13. A field on the line after a comment is never lost, whether lines end with a line feed, a carriage return or both.
14. No field lies over an earlier one of its struct unless it's placed there with `at`.

## Other rules
These are the ones that neither SPEC.md nor README.md gives.

### Stand-ins
- Replaceable values that overlap get one stand-in between them, so rule 5 doesn't hold for them. A value that lies wholly inside another of its type leaves the outer one's stand-in as it would be alone.
- A secret or broken byte inside a replaceable value is zeroed, and has no effect on the stand-in. So rule 5 doesn't hold for that value either.
- A stand-in shows nothing of its value's spelling, so spaces, punctuation and non-ASCII characters become letters too.
- A very short value may get itself as its stand-in, or the same one as another value, by chance.
- A text with a count is all of its bytes, even if some are zero.

### Damage
- Damage that looks sound, such as a tag that became another case, isn't noticed.
- An offset of 0 is sound with any count that isn't negative. What an offset leads to needn't be aligned.
- An offset and its count are zeroed together. Another field that shares the count is then dropped too, and gets its own fault. The exception is a cut run with no whole item, whose count stays if another run keeps an item by it.
- A run is also taken to fill all the room that it could have if it runs past the end, or if its count is missing and not within the full size. Whatever is private in it hides public fields that far. Other replaceable values keep their stand-ins, unless a secret or broken byte falls on them.
- An offset to a text that ends at a zero is zeroed if that zero gets a stand-in, and its fault is `overlapped`. If the zero is only erased, the offset stays.
- Faults are in the order of their places, and then of their fields' names, except that a root which is cut short comes first. A struct or a union's case that starts past the end gets no faults for its own fields.

### Cuts
- Runs share a count if they read it from just the same bytes, even under two names or in two structs. Counts that only share some bytes are different.
- A cut run's count that's also a tag, an offset or part of a different count is zeroed even if it wouldn't have had to change, and even if only a dropped item reads it that way.
- A public field that lies over a lowered count shows the new number.
- A run whose own offset never arrived is a cut run with no whole item.
- A run whose count didn't wholly arrive has a fault, and its offset is zeroed.
- A run with a capacity ends where its items do, so its spare room needn't fit the full size.
- For `cut_short`, what's known of a field is its offset, its count or tag, and as much of its place and size as those give. A text that ends at a zero needs a byte for that. A field with a negative count, or that leads to before the message, never fits.
- For `last N`, the end of a value in a buffer is known once its zero or the buffer's last byte has arrived.

### Schemas
- There's no UTF-16 type. Such text is declared as `bytes`.
- A union's case that its tag can't hold, such as 200 for an `i8`, is accepted and never chosen.
- A schema's error always gives its reason. A name that would take the message past 500 bytes is shortened, and ends with "...".
