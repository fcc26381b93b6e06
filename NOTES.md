# Notes

## Open questions
None.

## Rules that must always hold
1. No byte of a private field is left in the message, even if a public field reaches it too, and whatever full size is given. The bytes that `last N` shows count as a public field, and a run has no items if its count didn't wholly arrive but lies within the full size.
2. Whatever the schema doesn't explain is erased: padding, unused space and leftovers.
3. The message keeps its length, and the public bytes that are kept stay where they were, unchanged.
4. The result still parses, if its root is whole.
5. Under one key, the same text always gets the same stand-in. So does the same integer, under one byte order.
6. The tally accounts for every byte, once.
7. No message, however damaged, crashes or hangs the app that's reporting it.
8. A field on the line after a comment is never lost, whether lines end with a line feed, a carriage return or both.
9. No message makes a call take more memory than its budget allows. That covers all that the call has allocated at any one time, including its faults, but not the report's classes or a fixed 4 KB.
10. A message is scrubbed just as it would be with no limit, or else erased whole and reported as over budget. Nothing private survives either way.
11. Whether a message fits depends only on the schema, the message, its full size and the budget. What fits one budget fits every larger one.
12. Wherever a sound message is cut, if its fields don't overlap, no byte is kept that scrubbing the whole message would have erased or replaced.
13. A count that isn't zeroed is only ever lowered, and only to items that are wholly there.
14. A full size that's no more than the message's length changes nothing, and no time or memory goes on the part that never arrived.
15. A field with `last N` shows at most N bytes of its value, and never more than half of it.
16. A schema with no `last N` gives the answers that it gave before that was added, except as rules 17 and 18 require, or where what fits the budget has changed.
17. No field lies over an earlier one of its struct unless it's placed there with `at`.
18. Wherever a sound message is cut, if its fields don't overlap, a dropped item hides nothing of the items that are kept.
19. Under the default budget, overlapping structs don't make the time grow as the message's size times a struct's fields.
20. What a sound record needs of the budget follows its offsets, counts, tags and replaceable values, and not its public bytes, its leftovers or how its structs are nested. Structs that overlap are the exception.

## Other rules
- Records are C-like structs, linked by offsets. A format in which a field's position depends on the size of the one before, such as Protocol Buffers, can't be described.
- A bad offset, count or tag is zeroed and reported, so the result no longer fails as the original did. Damage that looks sound, such as a public offset to leftovers or a tag that became another case, isn't noticed.
- One bad link doesn't erase the whole message. It hides the private bytes that it led to, so if it was really a secret that was misread, the place of that hole can show the secret.
- Padding and unused space are erased, even under a public field.
- The count of memory is cautious, so a message may be erased though it would have fitted. But ordinary records must fit: the log in bench/main.stet, sound or cut anywhere, fits 64 times its full size. A damaged one may need more.
- A message that's over budget has no other fault, even if it's damaged or too short for its root.
- A stand-in shows nothing of its value's spelling, so spaces, punctuation and non-ASCII characters become letters too.
- A very short value may get itself as its stand-in, or the same one as another value, by chance.
- There's no UTF-16 type. Such text is declared as `bytes`.
- Replaceable values that overlap get one stand-in between them, so rule 5 doesn't hold for them. A value that lies wholly inside another of its type leaves the outer one's stand-in as it would be alone.
- A secret or broken byte inside a replaceable value is zeroed, and has no effect on the stand-in. So rule 5 doesn't hold for that value either.
- Stand-ins don't change from one release of the package to the next.
- A text with a count is all of its bytes, even if some are zero.
- `last N` keeps a value's last N bytes, whether or not they're digits, if it has at least twice that many. The bytes before them are a replaceable value of their own.
- A value is all private, as it would be with no `last`, if its count is bad or is lowered, so one that a cut has shortened shows no last digits. So it is if the message stops before its end is known. In a buffer, that takes its zero or the buffer's last byte.
- A run whose count is bad, or is missing and not within the full size, or that runs past the end, is taken to fill all the room that it could have. Whatever is private in it hides public fields that far. Other replaceable values keep their stand-ins, unless a secret or broken byte falls on them.
- An offset and its count are zeroed together. Another field that shares the count is then dropped too, and gets its own fault. The exception is a cut run with no whole item, whose count stays if another run keeps an item by it.
- Runs share a count if they read it from just the same bytes, even under two names or in two structs. Counts that only share some bytes are different.
- A cut run's count that's also a tag, an offset or part of a different count is zeroed, even if it wouldn't have had to change, and even if only a dropped item reads it that way.
- A count is zeroed, and not lowered, if its new value would overwrite the zero that ends a text.
- A run whose own offset never arrived is a cut run with no whole item.
- A run whose count didn't wholly arrive has a fault, and its offset is zeroed, though it hides nothing if that count lies within the full size.
- A public field that lies over a lowered count shows the new number.
- A run with a capacity ends where its items do, so its spare room needn't fit the full size.
- For `cut_short`, what's known of a field is its offset, its count or tag, and as much of its place and size as those give. A text that ends at a zero needs a byte for that. A field with a negative count, or that leads to before the message, never fits.
- An offset to a text that ends at a zero is zeroed if that zero gets a stand-in, and its fault is `overlapped`. If the zero is only erased, the offset stays.
- An offset of 0 is sound with any count that isn't negative. What an offset leads to needn't be aligned.
- Faults are in the order of their places, and then of their fields' names, except that a root which is cut short comes first. A struct or a union's case that starts past the end gets no faults for its own fields.
- A union's case that its tag can't hold, such as 200 for an `i8`, is accepted and never chosen.
- A number with no mark is a mistake in the schema, and so is a count or a tag that's marked private.
- A schema is refused if its root's name is longer than 1,000 bytes.
- A schema's error always gives its reason. A name that would take the message past 500 bytes is shortened, and ends with "...".
- In a schema's errors, a line ends with a line feed, a carriage return or both.
