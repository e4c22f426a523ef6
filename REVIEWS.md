# Reviews

## 2027-01-09, at f1786b8

I loaded files into the page, in the simulated browser and in Chromium, and tried marks with gaps, spans and unequal shifts, drift that changes, odd CSV, two tabs, full storage, most of README.md's Limits, and 100 stations of 120 years with 30% blank (22 s to load and accept one of its 30 blames). I also compared the search with the planted shifts in 1,500 generated networks, with and without marks. No proved rule broke, nothing panicked, and removing a correction gave the export back exactly.

The networks below are `gauges(n)` from rules/fixtures.tests: S0, S1 and so on, from 1970 to 1999, with 3 mm of noise.

### Bugs, worst first

**1. A gauge whose land starts to sink is blamed for sudden steps that never happened.**
- Input: five stations. From January 1980, S2 gains another 10 mm a year, smoothly: add `10 * (month - 120) / 12` to each month from 120 on.
- Right: no blame. SPEC.md is about sudden steps in a zero, and there is none. Before 1980, S2's pairs are flat.
- Seen: four blames of S2, all before 1980: April 1972 (−13 mm), December 1973 (−14), June 1976 (−17) and March 1978 (−19), with three or four agreeing. The last says "Its readings dropped by 19 mm in Mar 1978. 4 independent neighbors agree." Accepting until none is left makes five corrections, of +80 mm in all, and takes the rise from +96.6 to +120.4 mm a decade.
- With six stations and fifty years, another 5 mm a year from 1985 to 1999 gives three false blames. So does 10 mm a year from 1985 to 1994, with 10 mm of noise. Neither the page nor README.md's Limits warns of this.

**2. A station is blamed for a step that its steady neighbor contradicts, even the wrong way.**
- Input: five stations, with S0 marked steady. In January 1980, S1 rises by 60 mm, and S2, S3 and S4 by 100 mm.
- Right: S1 rose by about 60 mm, or else the step is unresolved. The ticket says that a step in a steady station's pair belongs to the other station, whatever most of its neighbors did.
- Seen: the only blame is "S1 moved. Its readings dropped by 40 mm in Jan 1980. 3 independent neighbors agree", above the row "S0 steady, Sees a step +61 mm". Accepting adds 40 mm, which leaves S1 101 mm from the steady gauge. Its rise goes from +55.5 to +73.3 mm a decade, where the true one is +28.8. Four stations do the same.
- The size goes wrong too. If S1 rises by 100 mm and the other three by 40, S1 is blamed for +60 mm, and "S0 steady" is said to agree, at +101 mm.

**3. A neighbor's missing months count as evidence that nothing moved, and a mark makes that final.**
- Input: five stations, or twelve. S2 reads 80 mm high for 1980 and 1981, as with a temporary sensor. S3 is blank for those two years, and is marked steady.
- Right: S2 is blamed in January 1980 and January 1982, as it is without the mark, and S3 has too many months missing. S3 has no reading from while S2 was off, so it can't have kept level with it. README.md says that missing months are never evidence, and that a neighbor's gaps don't make it deny a shift.
- Seen: "0 to review", and six unresolved steps. S3's row says "Sees no step", and the evidence says "Steady marks rule out both", which clears the gauge that moved.
- It's the same if S3's months are set aside, or if S3 misses just 7 months of an 18-month shift, or 3 of 14, so that its pair plainly shows the rest. With four stations, it takes no mark to lose both blames. In 2 of the 1,500 generated networks, marking sound gauges also lost the blame for a lasting shift, of 84 and of 32 mm.

**4. A note is cut off at a comma, without a word.**
- Input: a notes file with the lines `station,month,note` and `S2,1980-01,Pier rebuilt, but the gauge was never leveled`.
- Right: the whole note, or a refusal with the file and line, as a levels file gets for a row with too many cells.
- Seen: it loads as "1 note", and the evidence shows just "Pier rebuilt". In a stations file, the benchmarks `Pier, north` and `Pier, south` likewise become one, so a blame loses a witness.

### For the owner to decide

README.md names these gaps. I saw each, and each could hurt.

- **One steady witness isn't enough** (the open question). If four of five rise and the fifth is marked, nobody is blamed.
- **A sound gauge can be blamed among three.** S0 rises by 50 mm in 1980, and S2 does in 1982, after being out since October 1979. S1 is blamed for −49 mm, and S2's gap is all that makes it a witness. S1 is also blamed if S0 alone rises, and eight years of S2 were filled in from it, with every tenth month edited.
- **Two wrong marks blame all three sound gauges** of five. The evidence does name the marks.
- **Some shifts spoil the rise and aren't listed.** S2's true rise is +22.8 mm a decade. It's +43.9 with 45 mm across a five-year gap, +39.2 with 35 mm in a record in inches, and +40.6 with 300 mm in the last eleven months.
- **A 0 for a missing month is a level** at a gauge that reads near 400 mm. Six of them take a rise from +25.5 to +41.6, and nothing is listed.
- **A correction can start late.** With every neighbor out, a shift in January 1980 is corrected from July 1981.
- **One more month of levels discards every decision,** after a warning, and the exported lists can't be loaded.

It doesn't name these.

- **One mistyped reading goes unlisted.** A level that's ten times too large takes a rise from +25.5 to +344.9 mm a decade.
- **A second stations file replaces the first in the load dialog.** Choose the levels, a file of benchmarks and a file of marks, and the benchmarks are dropped with no warning, so two gauges on one benchmark count as two witnesses. The dialog does ask for one of each kind, but the ticket invites a file of marks alone.
- **A stations file with a `note` column is taken for notes.** `station,steady,note` is refused because “” isn't a month, and `station,steady,date,note` loads with its marks ignored.
- **"Back to the sample" discards the loaded files and marks at one click,** with no warning unless there are decisions. And once a sample station is marked, the page stops saying that the data is invented.

## 2027-01-09, again, at 73c9253

I looked where the review above didn't: gauges that turn noisy or stick, short records, the edge between a blame and a warning, marks added after corrections, repeated rows, typed amounts, a form left open in another tab, and the cursors in Chromium. I also ran the search on 3,900 generated networks, accepting blames until none was left. That always ended, and corrected a sound gauge in only three, each a ten-year network crowded with shifts. No proved rule broke, and nothing panicked.

Each case below was seen in the page. The networks are `gauges(n)` again, and the bugs are numbered on from those above. "Extra noise" is `(mm * rng.normal()).round()` added to each month in turn, with `rng = random.new(seed)`.

### Bugs, worst first

**5. A large, lasting shift isn't listed if the gauge is a little unsettled for some years beside it.**
- Input: five stations, with no month missing. S2 rises by 300 mm in January 1980. From September to December of 1980 to 1983, it reads a further 25 mm high.
- Right: S2 is blamed for about +300 mm, or at least something is listed. All four pairs jump in one month by twelve times the wobble, and stay there for twenty years. None of README.md's Limits covers this.
- Seen: "0 to review" and "No pair of neighbors shows a step." S2's rise is +155.9 mm a decade, where the true one is +22.4. Shifts of 50 and 1,000 mm go unlisted too.
- The same 300 mm is lost with 30 mm of extra noise from 1980 to 1984 (seed 10) in place of the wobble, or if S2 was stuck at its June 1975 reading until the shift. So is 200 mm across a gap from 1980 to 1982, if S2 read 60 mm low for the ten months before it. With the gap one month longer, that one gets its warning.

**6. With the same kind of wobble, a correction starts years after the jump, and what's left is never listed.**
- Input: as in bug 5, but with the wobble only in 1980 to 1982.
- Right: a correction from January 1980, which gives a rise of about +22.5 mm a decade. Failing that, the three years that are still 300 mm high should be listed.
- Seen: the blame says "between Jan 1980 and Jan 1983", and accepting corrects from January 1983. Every pair then shows a block 300 mm high and 36 months long, but the tally is "0 to review, 1 corrected", with no other entry, and the rise is +8.4.
- One autumn's wobble makes it a year late. With 20 mm of extra noise from 1980 to 1984 instead, the search dates 8 of the seeds from 1 to 20 between 9 and 28 months late. README.md only warns of a late start when all the neighbors were out.

**7. A neighbor whose pair jumps by 300 mm "sees no step", and marking it clears the gauge that moved.**
- Input: five stations. S2 rises by 300 mm in January 1980, and has 20 mm of extra noise from 1980 to 1984 (seed 3). Then mark S0 steady. Unlike in bug 3, no month is missing.
- Right: S0 agrees, or is too noisy to tell, and S2 stays blamed. S0's pair has the whole jump, inside the blame's own span, so it didn't keep level.
- Seen: S2 is blamed "between Jan 1980 and May 1982", and S0's row says "Sees no step". With the mark, it's "0 to review", three unresolved steps, and "Steady marks rule out both".

**8. If a station has two rows in a stations file, the first is dropped without a word.**
- Input: three stations, and S0 and S1 rise by 50 mm in January 1980. Load `station,benchmark`, `S0,Pier`, `S1,Pier`, `S1,Church`, as for a gauge that's leveled to two benchmarks.
- Right: S0 and S1 count as one witness, as the dialog promises, or else the file is refused with its line, as a levels file is for a repeated month.
- Seen: no warning, and the sound S2 is blamed for −49 mm, with "2 independent neighbors agree". With S1's rows the other way round, nobody is blamed. A mark is lost likewise: after `station,benchmark,steady`, `S2,Hall,yes`, `S2,Quay,`, S2 can be blamed.

**9. A form for one station's correction can change another station's.** It takes two tabs, and is unlikely.
- Input: six stations, and S1 and S4 rise by 50 mm in January 1980. In one tab, accept S1's blame and press Edit correction. In another, load other levels, load the first ones again, and accept S4's blame. Back in the first, enter −77 and save.
- Right: the form stays closed, or is refused because its correction has gone.
- Seen: the form closes, and then comes back by itself as "Edit the correction at S1". Saving changes S4's correction to −77 mm.

### For the owner to decide

- **A mark doesn't question a blame that's already been accepted.** In the ticket's case 2, accept the two wrong blames, and then mark S3 and S4. It's "0 to review", all five rises are about 22 mm a decade too high, and nothing points out that two steady gauges have corrections whose basis is a blame. If just S4 was accepted and marked, it's shown as a steady witness against the sound S3.
- **A copy that's adjusted for land motion is a second witness.** Of three stations, S1 rises by 50 mm, and S2 is S1 plus `month / 6`, or 2 mm a year. The sound S0 is blamed, with "2 independent neighbors agree". README.md's Limits don't name this kind of copy.
- **Other numbers for a missing month are levels.** Two years of −1 or −999999, from 1994, give two blames that four neighbors agree on. With −1, the rise is −604.1 mm a decade. README.md lists the numbers that it knows.
- **Two more shifts that README.md's rules leave unlisted,** while the page says that no pair shows a step: 300 mm in the middle of a three-year record, and 1,000 mm across a five-year gap that only one neighbor spans.
- **A benchmark of `none` or `-` is a name.** All the gauges that have it count as one witness, so a plain shift is only unresolved. With 100 stations of 100 years and a shift each, that lists 9,788 entries, and loading took about 80 s in Chromium.
- **The load dialog can't tell you whether these files discard your decisions.** "Opening other levels discards your 2 corrections" shows alike for the same levels, which keep them, and for changed ones. Nor does it say that columns such as `lat` and `lon` were ignored.
