# Notes

## Open questions
- **How much memory may `scrub` take?** The spec gives no limit, so it has none, and even a small message can break rule 7 on a phone: 64 KB of noise took 270 MB under a struct of 50 offsets. README.md has more figures. The alternative is a budget that the caller sets, past which the whole message is erased.
- **Should one bad link erase the whole message?** A link that's zeroed still hides the private bytes that it led to, in case it was right. If it was really a secret that was misread, the place of that hole in the public bytes gives the secret away. Only erasing everything would prevent that, and it would cost the reports that are most wanted.
- **May a short value get itself as its stand-in?** One in 1,000 three-digit values does, and two values can share one. Ruling out the first would tell a reader what each value isn't. The alternative is to zero values below some length.
- **Is UTF-16 text needed?** It can only be declared as `bytes`, which isn't legible, or as an array of `u16`, whose stand-ins show which letters repeat.
- **Which record format?** The spec names none. It speaks of offsets, padding and unused union space, so a schema describes C-like structs that are linked by offsets. Formats in which a field's position depends on the size of the one before, such as Protocol Buffers, can't be described.
- **Should a damaged message stay damaged?** A bad offset, count or tag may be a customer's text that overran its buffer, and the schema doesn't explain it. So it's set to zero, and the report says which field it was. The result then parses, and no longer fails as the original did. Damage that looks sound, such as a public offset to leftovers, or a tag that became another case, isn't noticed, and what it calls public is kept.
- **What if a public field lies over padding or unused space?** The spec says to clear those, and stale data is likely there, so the byte is erased.

## Rules that must always hold
1. No byte of a private field is left in the message, even if a public field reaches it too.
2. Whatever the schema doesn't explain is erased: padding, unused space and leftovers.
3. The message keeps its length, and the public bytes that are kept stay where they were, unchanged.
4. The result still parses.
5. Under one key, the same text always gets the same stand-in.
6. The tally accounts for every byte, once.
7. No message, however damaged, crashes or hangs the app that's reporting it.

## Other rules
- A stand-in shows nothing of its value's spelling, so spaces, punctuation and non-ASCII characters become letters too.
- A very short value may get itself as its stand-in, or the same one as another value, by chance.
- Replaceable values that overlap get one stand-in between them, so rule 5 doesn't hold for them. A value that lies wholly inside another of its type leaves the outer one's stand-in as it would be alone.
- A secret or broken byte inside a replaceable value is zeroed, and has no effect on the stand-in. So rule 5 doesn't hold for that value either.
- Stand-ins don't change from one release of the package to the next.
- A text with a count is all of its bytes, even if some are zero.
- A run whose count is bad, or that runs past the end, is taken to fill all the room that it could have. Whatever is private in it hides public fields that far. Other replaceable values keep their stand-ins, unless a secret or broken byte falls on them.
- An offset and its count are zeroed together. Another field that shares the count is then dropped too, and gets its own fault.
- An offset to a text that ends at a zero is zeroed if that zero gets a stand-in, and its fault is `overlapped`. If the zero is only erased, the offset stays.
- An offset of 0 is sound with any count that isn't negative. What an offset leads to needn't be aligned.
- Faults are in the order of their places, and then of their fields' names, except that a root which is cut short comes first. A struct or a union's case that starts past the end gets no faults for its own fields.
- A union's case that its tag can't hold, such as 200 for an `i8`, is accepted and never chosen.
- A number with no mark is a mistake in the schema, and so is a count or a tag that's marked private.
