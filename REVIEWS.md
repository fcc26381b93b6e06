# Reviews

## 2027-01-07, of 945d248
I called the C build from a script. Each schema below starts `little_endian; root A;`, the key is the bytes 0 to 15, and the budget is the default unless another is given.

**What I tried.** Sound messages built from known classes, under about 100,000 random schemas, and then cut at every byte or damaged (8 million calls). Each sound one got its known classes, no cut kept a byte that the whole message hid, no count rose, and each result with a whole root parsed. By hand: `last N` with shared counts and odd contents, cycles, shared texts, texts that come before their table, odd schema text, schemas of 100,000 fields or types, sizes of 2^48, and a value of 64 MB. I found no panic, and no private byte kept outside the gaps below. The three bugs lose useful data.

### Bug 1: a cut between an offset and its count erases the items that arrived whole
```
struct E { public code: u8; replaceable name: offset u8 -> text[len]; public len: u8; }
struct A { public n: u8; e: offset u8 -> E[n]; }
```
- **Input:** the sound message `03 08`, "AlBoCy", `65 02 02`, `66 04 02`, `67 06 02`, without its last byte, and a full size of 17. No fields overlap.
- **Right answer:** `02 08`, "jrnj", `00 00`, `65 02 02`, `66 04 02`, `00 00`, with just the fault `A.e`, `shortened`. README.md says that the whole items of a cut run "are scrubbed as usual". They are if one byte *less* arrives, or if `len` comes before `name`.
- **What it did:** `02 08` and 14 zeros. Both whole entries are `broken`, and each gets a false `overlapped` fault. The count still says 2, so the result parses as two entries with code 0.
- It grows with the message. With `u32` fields and 1,000 entries after their names, losing the last byte erases all 999 whole entries, as does a third of all cuts inside the table.
- README.md does say that what a dropped item makes private still hides public fields. But this item's name is only "Cy", and its count isn't bad: it never arrived.
- A dropped item can do the same when the count of its `T[k of 2]` never arrived, through stale offsets in its spare room.

### Bug 2: one link back to a parent can get a sound record of 1 or 2 MB erased whole
```
struct A { first: offset u32 -> Node; public n: u32; public log: bytes[n]; }
struct Node { prev: offset u32 -> Node; next: offset u32 -> Node; public code: u32; }
```
- **Input:** the u32s 2,097,160 and 2,097,152, then 2,097,152 bytes of "x", and then two nodes, as the u32s 0, 2,097,172, 1 and 2,097,160, 0, 2. That's a log and a doubly linked list of two.
- **Right answer:** the message unchanged, with no fault, as it is with a budget of 1 GB. NOTES.md says that ordinary records must fit. This has five offsets and a count, which README.md puts at about 270 bytes each, and it says that other fields count for little or nothing. With the second node's `prev` set to 0, it fits a budget of 1,900 bytes.
- **What it did:** zeroed every byte, as `over_budget`. It needs 85 MB, and the need grows with the log, which no cycle passes through.
- Leftovers count too. Take `struct A { top: offset u32 -> V; } struct V { parent: offset u32 -> V; child: offset u32 -> V; replaceable title: offset u32 -> text; public id: u32; }`, and the u32s 4, 0, 20, 36, 1, 4, 0, 36, 2, then "Al" and zeros to fill 1 MB. It needs 95 MB, and 2 KB without the link to the parent. At 64 KB it needs 6 MB, which is more than 64 times its size.
- A shared text does it with no cycle. Take `struct P { public x: u16; public y: u16; } struct E { public file: offset u32 -> text; a: P; b: P; c: P; d: P; } struct A { public n: u32; e: E[n]; }`, with 80,000 entries (1.6 MB) that all lead to one text. It needs 21 MB if the text has 1 byte, and 96 MB if it has 200.

### Bug 3 (minor): an integer's stand-in depends on the schema's byte order
- **Input:** `struct A { replaceable id: u32; }` with the number 1234, under `little_endian` and under `big_endian`.
- **Right answer:** the same number from both. README.md says that "equal values get equal stand-ins in any field of that type, in any message", which is how one customer is followed across records.
- **What it did:** 0xb29c5929 and 0xdbb18233. Stand-ins mustn't change between releases, so the owner may prefer to change the sentence.

### Gaps for the owner to decide
Most of these are named in README.md or NOTES.md, and I saw each happen. None gives a fault unless that's said.

New with `last N`:
- **It shows whatever ends the field.** Under `digits[19] last 4`, "4111111111111234737", a card with its security code after it, shows "4737". "Ada Lovelace" shows "lace". A value of "1234" with 15 spaces before it shows all of its digits. Should the shown bytes, and as many before them, have to be digits? That would stop the last two.
- **It can show the middle of a card.** "4111222233331234" shows "3333" if its 13th byte is a stray zero, or if its count is 12. Support would take that for the card's ending, since `report.classes` calls it `public`.

Older:
- **A private field whose offset is bad or never arrived hides nothing.** Under `struct A { public p: offset u8 -> bytes[4]; replaceable c: offset u8 -> digits; }`, the message `02 ff`, "1234", `00` keeps "1234", with a fault for `c`.
- **A wrong count can keep leftovers.** Under `struct A { public n: u8; public d: u8[n]; }`, `0e` and "okAda Lovelace" keeps the name. So does a count of `f0`, with a full size of 255, and it's reported only as `shortened`.
- **One bad count can erase every entry.** In bug 1's larger message, whole, a last `len` that's out of range erases all 1,000 entries, with faults.
- **A comment goes on past U+2028, U+0085 or a form feed,** which some editors show as a new line. Under `public c: u8; // s`, U+2028, `secret pin: digits[4];`, a line feed and `public note: bytes[4];`, the PIN is kept as the note. Should a schema with one of those be refused?
- **A secret that's also read as an offset shows by the hole that it leaves,** with a fault: a secret of 7 zeroes byte 7 of a public field.
- **A name that's declared as `replaceable u8[6]` keeps its pattern:** "Hannah" becomes `35 ac 1e 1e ac a5`.
- **A large message that's cut or damaged is erased.** One run of digits, cut at 48 MB, is `over_budget`, though it fits when it's whole at 64 MB. README.md's list of costs leaves this one out.

## 2027-01-07, of 66283eb
A second look at the same code, where the review above didn't go. It has the same conventions, and its bugs are numbered on from there.

**What I tried.** Time and least budget as one thing grows: a struct's fields, its nesting, a union's cases, and overlaid or shared structs. The benchmark's log at five sizes, with flipped bits, wrong counts, shifted bytes, noise and cuts. These found the three bugs below. The rest found none: 3,000 random layouts (nested, packed, unions, empty arrays) against a C compiler's, eight threads on one schema, a call from a signal handler, leaks under valgrind, the Python build against the C one on 20,000 messages, empty messages and runs, texts that share an ending, keywords as names, and the places of schema errors. I found no panic in scrubbing, and no private byte kept outside the first gap below.

### Bug 4: one flipped bit makes a call take 20 seconds to minutes, if a struct has many fields
```
struct Snap { public a0: u32; secret b0: u32; public a1: u32; secret b1: u32; … }  // 400 fields
struct E { s: offset u32 -> Snap[k]; public k: u32; }
struct A { public n: u32; e: offset u32 -> E[n]; }
```
- **Input:** the u32s 1, 8, 16 and 10,000, and then 4,000,000 more, of which the i-th from 0 is 100,000 + i / 2, rounded down. That's a sound record of 16 MB, which takes 0.03 s. Now set byte 3 to `01`, so that `n` is bad. Random numbers below a million do as well as these.
- **Right answer:** a result in about a second. NOTES.md's rule 7 says that no damage hangs the app. README.md says that overlapping parts don't make the work quadratic, and gives a second for its slowest 16 MB message.
- **What it did:** took 22 s, and then erased the message as `over_budget`. A budget of 1 MB doesn't stop it sooner (21 s).
- The time grows as the message's size times the struct's fields. At 16 MB, with the fourth u32 changed to suit, 100 fields take 5.6 s and 2,000 take 106 s. At 1 MB, 2,000 fields take 5.7 s, against 0.001 s when it's sound.

### Bug 5: a sound 1 MB array of small nested structs is erased whole
```
struct F { public bits: u8; }
struct E { a: F; b: F; }
struct A { public n: u32; e: E[n]; }
```
- **Input:** the u32 500,000, and then 1,000,000 bytes of "x".
- **Right answer:** the message unchanged, with no fault, as it is with a larger budget. It has one count and nothing replaceable, and README.md says that other fields count for little or nothing. With `struct E { public a: u8; public b: u8; }`, which is the same layout, it fits a budget of 336 bytes.
- **What it did:** zeroed every byte, as `over_budget`. It needs 80 MB, though it then allocates under 1 KB besides its classes. With `struct E { a: F; }` and a count of 1,000,000, it needs 120 MB.
- It looks like bug 2, but it has no offset, cycle or shared text, so README.md's warning doesn't cover it. Check it when bug 2 is fixed.

### Bug 6 (minor): the benchmark's log, with one byte damaged, doesn't fit 64 times its size
- **Input:** `log(1 << 20)` of bench/main.stet, under its schema, with byte 1 changed from `38` to `65`. Its count is then 26,083, which is too large but still in range.
- **Right answer:** what a budget of 1 GB gives, which keeps the real entries and has faults for the false ones. NOTES.md says that this log, "sound, damaged or cut anywhere, fits 64 times its full size", and README.md has users choose a budget by that figure.
- **What it did:** zeroed every byte, as `over_budget`. It needs 66 times its size. So does `log(1 << 10)` with a count of 25. With a count of 26,213 and `ff` in every byte after the first 8, the large one needs 94 times.

### Gaps for the owner to decide
- **A field that's placed with `at` moves all the fields after it, which can show a secret.** They go on from its end, even if an earlier field reaches further, and README.md doesn't say so. Add `low` to a sound schema, to get `struct A { public id: u64; public low at 0: u32; secret pin: digits[4]; public note: text[4]; }`. Then "IDIDIDID4321note" keeps the PIN "4321" as the note, with no fault. Should a field with no `at` be refused if it would lie over another?
- **A schema that isn't UTF-8 aborts a C host,** even if that's just a Latin-1 "é" in a comment, where other mistakes get a line and a column. That's the toolchain's rule for text from C, but README.md doesn't mention it.
- **A union's time grows with its cases.** 200,000 items that all choose the last case take 0.01 s with 10 cases, 0.6 s with 10,000, and 3.7 s with 60,000.
