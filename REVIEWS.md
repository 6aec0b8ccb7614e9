# Reviews
Bugs 1 to 4 below have since been fixed, and so has the long name that escaped the limit. README.md says which catalogs are still too hard.

## 2027-01-09, after ceilings (e8cd2f0)
I found no wrong route, wrong refusal or panic. I found two bugs, and in both the search gives up on a kind of question that it's said to handle.

### What I tried
- About 81,000 random questions against a model of my own that tries every chain, each with the default limit, a low one and none. They had cycles, copies, merges, defaults, requirements, ceilings, twin converters, the greatest importance, and names that are empty, differ only in case or accents, or hold a NUL. Damage, length, fates, places, `defaulted`, `run` and the refusals all agreed. About 6,400 bad declarations were all refused.
- About 150 random catalogs of 100 to 420 converters, with and without ceilings. None took over 0.2 s.
- README.md's examples, through `stet add`, and the demo.
- Changing one thing at a time in the hard questions, records of 1,000,000 fields, very long names, and thousands of parallel converters.

### Bugs
The inputs are built with tests/catalogs.stet, and asked in an optimized build with the default limit.

**1. A few harmless fields make two weighty rivals hold the search up.** Each input adds fields e1 to eN, which every converter keeps, and lists them first. No route can harm them, so the right answer is the same as without them: 62 steps and damage 100,000, which takes a few milliseconds. Rule 9 in NOTES.md promises this, "even if those have ceilings".

| Question | The added fields | What the program did |
|-|-|-|
| `detours(30)` | 14 or 20, essential | `:gave_up` after 2.5 s. With 20 and no limit, I stopped it at 2 minutes and 2.6 GB |
| `detours(30)` | 14 or 30, of importance 1,000 | `:gave_up`. With 13 or 29 it answers at once |
| `rounding_detours(30, ["p", "q"], 1_000)`, with a ceiling of 99 on each x | 6, of importance 1,000 | `:gave_up`. With no limit, I stopped it at 2 minutes and 2.2 GB. Without the ceilings, which the best route meets, it answers in 24 ms |

**2. Two ceilings that conflict hold the search up if other fields have ceilings and are listed before them.**
- Input: `rounding_detours(30, ["p", "q"], 1).with_ceilings(50)`.
- The right answer is `:ceilings_conflict`, since every route loses p or q. The program says so in 4 ms if the fields are listed in reverse. README.md at e8cd2f0 says that a few ceilings that conflict with each other, or with a weighty field, don't make the search try every way of harming the lesser fields.
- It fails with `:gave_up`. It does so too with ceilings of 99 on just x1 to x10, besides those on p and q. With 99 on every x and no limit, I stopped it at 2 minutes and 2.4 GB.
- A route that exists is missed in the same way. Give q an importance of 1,000 and no ceiling. The right answer is 62 steps and damage 100,000, which it gives at once with the fields reversed. In the given order it gives up.

### For the owner to decide
The first three are gaps that README.md or NOTES.md already names.
- **Many lesser essential fields.** `rounding_detours(30, ["p", "q"], 1_000)` with every x essential gives up, though rule 9 makes no exception for that. README.md's way round it, a ceiling of 99, works here but not in the last row of bug 1.
- **Many ceilings that only conflict all together.** `rival_ceilings(14)` gives up. With those fields essential instead, the refusal comes at once, even for 30 of them. The other exponential kinds in README.md each give up at one size above the one that it lists, which for `stamps(13)` is a catalog of 14 converters.
- **The two new refusals** are still an open question in NOTES.md. They were true in every case that I tried.
- **The default limit can cost more than README.md says.** A record of 1,000,000 fields, kept by three converters in a row, is answered in 12 s. With five it gives up after 12 s. Those runs took 1.3 and 1.6 GB, counting the catalog and my input.
- **A long name in the result escapes the limit on memory.** One converter merges 100,000 fields of importance 0 into x, and the next renames x to a name of 20,000 bytes. The call takes 3.9 GB. With a copy in place of the rename, it gives up at 0.7 GB. I don't count it as a bug, since it needs a catalog that nobody would write in good faith.

## 2027-01-09, a second look (1dea124)
I found no wrong route, wrong refusal or panic, and two more bugs in which the search gives up. The review above changed the record, so I changed the catalog: each bug is `detours(30)` with one more converter. Both were there before ceilings, and the two bugs above are still open.

### What I tried
- Adding, moving and worsening one converter at a time in the hard questions, and adding one ceiling that no route can meet.
- 10,000 random questions with no ceilings, against the code from before ceilings (ac745f9). Each got the same steps, fates or refusal, and needed exactly the same limit.
- 2,000 catalogs shaped like a product's, of up to 212 converters, with families of versions, upgrades, downgrades and exports. None gave up or took over 0.1 s. I didn't check those answers against a model.
- Work that might escape the limit: ceilings that are broken one search after another on 200,000 fields, thousands of requirements, a rule repeated 200,000 times, and low limits on 500,000 fields. Each call ended in about 3 s or less.
- `run` with a record of 100 MB, and with a function that waits, asks for another route and fails. Also several tasks on one catalog, an empty catalog, and `stet release`.

### Bugs
The inputs are built with tests/catalogs.stet, and asked in an optimized build with the default limit. `detours(30)` by itself is answered in a millisecond.

**3. A direct converter that keeps both weighty rivals makes the search give up.**
- Input: `detours(30)`, with `link("s0", "end", ["p", "q"])` added. That's a quick export of just the two fields that matter.
- The right answer is that one step, with damage 3,000, since every other route loses p or q, which costs 100,000. Rule 9 in NOTES.md covers this, and the record has no ceilings and no other weighty or essential fields.
- It fails with `:gave_up` after 2.4 s. With no limit, I stopped it at 2 minutes and 2.3 GB. It gives up from `detours(17)` on. At 30 it also does with the fields reversed, with the new converter declared first, with p and q essential, and with a direct converter that loses only x25 to x30.
- It can happen without a direct converter too. Add y1 to y4 and z1 to z4 to the end of the record. Every converter keeps them, except that the one that loses p also loses the y's, and the one that loses q the z's. That gives up, but with the fields reversed it's answered at once, with 62 steps and damage 100,400.

**4. A plainly worse converter makes the search give up, if it's worse by requiring more and is declared first.**
- Input: `detours(30)`, with a twin of its last converter declared before the rest. The twin goes from t to "end" and keeps every field, but requires x1 to x30, as a strict version of an export would.
- The right answer is still 62 steps and damage 100,000, since the twin can do nothing that the original can't. README.md lists as tested that "a converter which is plainly worse than another between the same formats doesn't hold the search up".
- It fails with `:gave_up` after 0.5 s, and does from `detours(15)` on. With no limit, I stopped it at 2 minutes. With the twin declared last, it's answered in a millisecond.
- README.md's advice, to give the lesser fields an importance of 0, doesn't help here.

### For the owner to decide
- **Two more small catalogs that give up, and aren't among README.md's known kinds.** One is `rounding_detours(30, ["p", "q"], 1)`, in which every field has the default importance. It's answered in a millisecond if the fields are reversed, or if p and q have importance 2. The other has 13 converters from a format to itself, which each rename one old field and keep the rest, and an export that keeps only the new names. With 12 it takes 0.25 s.
- **Asking for every field by name takes quadratic time.** Calling `route.fate(name)` for each of 80,000 fields takes 4 s, and for 160,000 it takes 14 s. Reading `outcomes` avoids that, but README.md doesn't say so.
