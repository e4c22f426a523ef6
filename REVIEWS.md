# Reviews

## 2027-01-09, at f1786b8

I loaded files into the page, in the simulated browser and in Chromium, and tried marks with gaps, spans and unequal shifts, drift that changes, odd CSV, two tabs, full storage, most of README.md's Limits, and 100 stations of 120 years with 30% blank (22 s to load and accept one of its 30 blames). I also compared the search with the planted shifts in 1,500 generated networks, with and without marks. No proved rule broke, nothing panicked, and removing a correction gave the export back exactly.

The networks below are `gauges(n)` from rules/fixtures.tests: S0, S1 and so on, from 1970 to 1999, with 3 mm of noise.

### Bugs, worst first

**1. A gauge whose land starts to sink is blamed for sudden steps that never happened.**
- Input: five stations. From January 1980, S2 gains another 10 mm a year, smoothly: add `10 * (month - 120) / 12` to each month from 120 on.
- Right: no blame. SPEC.md is about sudden steps in a zero, and there is none. Before 1980, S2's pairs are flat.
- Seen: four blames of S2, all before 1980: April 1972 (−13 mm), December 1973 (−14), June 1976 (−17) and March 1978 (−19), with three or four agreeing. The last says "Its readings dropped by 19 mm in Mar 1978. 4 independent neighbors agree." Accepting until none is left makes five corrections, of +80 mm in all, and takes the rise from +96.6 to +120.4 mm a decade.
- With six stations and fifty years, another 5 mm a year from 1985 to 1999 gives three false blames. So does 10 mm a year from 1985 to 1994, with 10 mm of noise. Neither the page nor README.md's Limits warns of this.

**2. A station is blamed for a step that its steady neighbor contradicts, even the wrong way.**
- Input: five stations, with S0 marked steady. In January 1980, S1 rises by 60 mm, and S2, S3 and S4 by 100 mm.
- Right: S1 rose by about 60 mm, or else the step is unresolved. The ticket says that a step in a steady station's pair belongs to the other station, whatever most of its neighbors did.
- Seen: the only blame is "S1 moved. Its readings dropped by 40 mm in Jan 1980. 3 independent neighbors agree", above the row "S0 steady, Sees a step +61 mm". Accepting adds 40 mm, which leaves S1 101 mm from the steady gauge. Its rise goes from +55.5 to +73.3 mm a decade, where the true one is +28.8. Four stations do the same.
- The size goes wrong too. If S1 rises by 100 mm and the other three by 40, S1 is blamed for +60 mm, and "S0 steady" is said to agree, at +101 mm.

**3. A neighbor's missing months count as evidence that nothing moved, and a mark makes that final.**
- Input: five stations, or twelve. S2 reads 80 mm high for 1980 and 1981, as with a temporary sensor. S3 is blank for those two years, and is marked steady.
- Right: S2 is blamed in January 1980 and January 1982, as it is without the mark, and S3 has too many months missing. S3 has no reading from while S2 was off, so it can't have kept level with it. README.md says that missing months are never evidence, and that a neighbor's gaps don't make it deny a shift.
- Seen: "0 to review", and six unresolved steps. S3's row says "Sees no step", and the evidence says "Steady marks rule out both", which clears the gauge that moved.
- It's the same if S3's months are set aside, or if S3 misses just 7 months of an 18-month shift, or 3 of 14, so that its pair plainly shows the rest. With four stations, it takes no mark to lose both blames. In 2 of the 1,500 generated networks, marking sound gauges also lost the blame for a lasting shift, of 84 and of 32 mm.

**4. A note is cut off at a comma, without a word.**
- Input: a notes file with the lines `station,month,note` and `S2,1980-01,Pier rebuilt, but the gauge was never leveled`.
- Right: the whole note, or a refusal with the file and line, as a levels file gets for a row with too many cells.
- Seen: it loads as "1 note", and the evidence shows just "Pier rebuilt". In a stations file, the benchmarks `Pier, north` and `Pier, south` likewise become one, so a blame loses a witness.

### For the owner to decide

README.md names these gaps. I saw each, and each could hurt.

- **One steady witness isn't enough** (the open question). If four of five rise and the fifth is marked, nobody is blamed.
- **A sound gauge can be blamed among three.** S0 rises by 50 mm in 1980, and S2 does in 1982, after being out since October 1979. S1 is blamed for −49 mm, and S2's gap is all that makes it a witness. S1 is also blamed if S0 alone rises, and eight years of S2 were filled in from it, with every tenth month edited.
- **Two wrong marks blame all three sound gauges** of five. The evidence does name the marks.
- **Some shifts spoil the rise and aren't listed.** S2's true rise is +22.8 mm a decade. It's +43.9 with 45 mm across a five-year gap, +39.2 with 35 mm in a record in inches, and +40.6 with 300 mm in the last eleven months.
- **A 0 for a missing month is a level** at a gauge that reads near 400 mm. Six of them take a rise from +25.5 to +41.6, and nothing is listed.
- **A correction can start late.** With every neighbor out, a shift in January 1980 is corrected from July 1981.
- **One more month of levels discards every decision,** after a warning, and the exported lists can't be loaded.

It doesn't name these.

- **One mistyped reading goes unlisted.** A level that's ten times too large takes a rise from +25.5 to +344.9 mm a decade.
- **A second stations file replaces the first in the load dialog.** Choose the levels, a file of benchmarks and a file of marks, and the benchmarks are dropped with no warning, so two gauges on one benchmark count as two witnesses. The dialog does ask for one of each kind, but the ticket invites a file of marks alone.
- **A stations file with a `note` column is taken for notes.** `station,steady,note` is refused because “” isn't a month, and `station,steady,date,note` loads with its marks ignored.
- **"Back to the sample" discards the loaded files and marks at one click,** with no warning unless there are decisions. And once a sample station is marked, the page stops saying that the data is invented.
