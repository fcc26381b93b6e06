# Notes

## Open questions
- **What if the root struct's name is longer than 4 KB?** The `over_budget` fault has to hold a copy of it, which the fixed 4 KB then doesn't cover. The fault is still given, so a smaller budget is exceeded by that much. The alternative is to refuse such a schema.
- **Should a lone carriage return start a new line in a schema's errors?** It ends a comment, but an error's line is still counted by line feeds. So in a schema that has none, every error is on line 1, with a large column.

## Rules that must always hold
1. No byte of a private field is left in the message, even if a public field reaches it too.
2. Whatever the schema doesn't explain is erased: padding, unused space and leftovers.
3. The message keeps its length, and the public bytes that are kept stay where they were, unchanged.
4. The result still parses.
5. Under one key, the same text always gets the same stand-in.
6. The tally accounts for every byte, once.
7. No message, however damaged, crashes or hangs the app that's reporting it.
8. A field on the line after a comment is never lost, whether lines end with a line feed, a carriage return or both.
9. No message makes a call take more memory than its budget allows. That covers all that the call has allocated at any one time, including its faults, but not the report's classes or a fixed 4 KB.
10. A message is scrubbed just as it would be with no limit, or else erased whole and reported as over budget. Nothing private survives either way.
11. Whether a message fits depends only on the schema, the message and the budget. What fits one budget fits every larger one.

## Other rules
- Records are C-like structs, linked by offsets. A format in which a field's position depends on the size of the one before, such as Protocol Buffers, can't be described.
- A bad offset, count or tag is zeroed and reported, so the result no longer fails as the original did. Damage that looks sound, such as a public offset to leftovers or a tag that became another case, isn't noticed.
- One bad link doesn't erase the whole message. It hides the private bytes that it led to, so if it was really a secret that was misread, the place of that hole can show the secret.
- Padding and unused space are erased, even under a public field.
- The count of memory is cautious, so a message may be erased though it would have fitted. But ordinary records must fit: the log in bench/main.stet, sound or damaged, fits 64 times its size.
- A message that's over budget has no other fault, even if it's damaged or too short for its root.
- A stand-in shows nothing of its value's spelling, so spaces, punctuation and non-ASCII characters become letters too.
- A very short value may get itself as its stand-in, or the same one as another value, by chance.
- There's no UTF-16 type. Such text is declared as `bytes`.
- Replaceable values that overlap get one stand-in between them, so rule 5 doesn't hold for them. A value that lies wholly inside another of its type leaves the outer one's stand-in as it would be alone.
- A secret or broken byte inside a replaceable value is zeroed, and has no effect on the stand-in. So rule 5 doesn't hold for that value either.
- Stand-ins don't change from one release of the package to the next.
- A text with a count is all of its bytes, even if some are zero.
- A run whose count is bad, or that runs past the end, is taken to fill all the room that it could have. Whatever is private in it hides public fields that far. Other replaceable values keep their stand-ins, unless a secret or broken byte falls on them.
- An offset and its count are zeroed together. Another field that shares the count is then dropped too, and gets its own fault.
- An offset to a text that ends at a zero is zeroed if that zero gets a stand-in, and its fault is `overlapped`. If the zero is only erased, the offset stays.
- An offset of 0 is sound with any count that isn't negative. What an offset leads to needn't be aligned.
- Faults are in the order of their places, and then of their fields' names, except that a root which is cut short comes first. A struct or a union's case that starts past the end gets no faults for its own fields.
- A union's case that its tag can't hold, such as 200 for an `i8`, is accepted and never chosen.
- A number with no mark is a mistake in the schema, and so is a count or a tag that's marked private.
