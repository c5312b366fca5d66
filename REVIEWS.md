# Reviews

## 2027-01-09, at ad73588: no bug found

### What I tried
All of it went through the Go package and a release build, from a caller that isn't committed.
- 150,000 random maps, against smoothing, scanning and joining that I wrote separately. They had
  ties, empty districts, untidy neighbor lists, totals near 10^12, usual signatures and least
  excesses. All agreed. Where a chain was over the limit, I checked only the totals and the limit.
- P-values on small maps, against every possible reallocation. On pure noise, with from 3 to about
  10^12 signatures, a significance of 0.05 raised false alarms on 4.0% to 5.7% of maps.
- 200,000 calls with arrays cut short or given odd numbers, an output that overlaps an input, and
  memory running out in mid-scan. Every error left the service running.
- 300 goroutines at once, with failing calls among them, other numbers of cores, and thousands of
  calls in a row. The answers were the same, and the calls in a row leaked no memory.
- Slopes, stripes, tiny petitions and lopsided usual signatures on 35,000 districts, with a limit of
  5%, took 5 to 13 s. A million districts, with a limit of 50 of them, took 25 s and 4.5 GB.
- README.md's three examples print what it says.

### For the owner to decide
README.md or NOTES.md allows each of these but the last, and each could hurt a user. Unless it says
otherwise, districts have 1,000 people and lie in a row, and a scan has a limit of 20,000, 999
reallocations, a significance of 0.01 and seed 1.

1. **The ticket's rail line can still come out in pieces, though the line fits the limit.** Take 25
   rows of 26 districts with 150 signatures each, but 300 in districts 315 to 334, with joining and
   a significance of 0.05. The parts take in 24 ordinary districts beside the line's 20, and those
   count toward the limit. So a limit of 20,000 gives four clusters, 32,500 gives two, and 65,000
   gives one, of 44 districts. With random counts, the line was one cluster on 0, 75 and 197 of 200
   maps. A least excess of 70 gives just the line, even at 20,000. This bears on the first open
   question in NOTES.md: may a joined cluster be over the limit?
2. **A sea that's given as one empty district links its whole coast.** Take 30 districts with 20
   signatures each, but 400 in the first and 300 in the last, and a 31st with no people that borders
   them all. The two ends are reported as one cluster, along with districts 27 and 28 and the sea.
3. **A city over the limit is passed over without a word.** Signatures 10, 5000, 10, 10, with 20,001
   people in the second district, give no clusters and no error.
4. **One signature can be a cluster where the usual is 0.** Signatures 1, 100, 100, 100, with usual
   0, 100000, 100000, 100000, mark the first district, with p = 0.004. A new district that has no
   history would look like that.
5. **The numbering decides some findings.** On a 10 by 10 grid with 100 signatures each, a limit of
   50,000 and a significance of 0.05, 132 in districts 44 and 54 is a cluster with p = 0.007. The
   same in 44 and 45 is none. Nor is a whole row of ten with 125.
6. **A district where nobody signed can be colored as strong.** Signatures 500, 0, 500, and then
   seven districts with 20, give the first three the number 1.
7. **A tiny district can stay extreme.** 5 signatures from 5 people, between two districts at 1%, are
   smoothed only to 50%.
8. **Very wide support can be put down to chance.** 880 signatures, beside five districts with 800,
   are no cluster at a significance of 0.05.
9. **Two empty districts keep two towns apart, even with joining.** Signatures 500, 0, 0, 500, 20, 20,
   20, 20, with no people in the second and third, give two clusters.
10. **A service that uses `go mod vendor` doesn't build,** since `lib/petition.h` isn't copied. The
    way that README.md gives works.

## 2027-01-09, at 7ee1737, a second review: no bug found

### What I tried
I looked where the first review didn't, with a release build and callers that aren't committed.
- Arrays inside structs and globals, side by side in one buffer, and in read-only memory that ends
  at a guard page. Builds with `-race`, `-asan`, cgocheck2, PIE and static linking. Scans under a
  profiler, a flood of signals, constant collection and child processes. The answers were the same.
- From C: threads that fail to start, odd values of `STET_CORES`, and valgrind, which found nothing.
  The cluster numbers, scores and p-values were the same to the bit.
- 100,000 small calls with one or two entries or options spoiled. Each refusal's reason was true,
  and named a district that was at fault, if it named one.
- 69 p-values on shuffled, irregular maps of up to 225 districts with very uneven populations,
  against my own simulation that deals one signature at a time. All agreed within sampling error.
- 2,000 seeds in a row, and seeds that differ only in their high bits, behave as independent. Seeds
  that differ by 4 times 0x9e3779b97f4a7c15 give almost the same p-values, but each is still valid.
- 30 million reallocations took 5 s, and 245,000 parts on 490,000 districts took under 9 s with 99,
  joined or not. Small scans don't wait for a large one. A large one that starts while others are
  running keeps about three of the four cores busy, even once they've ended.

### For the owner to decide
Each of these follows from the rules as they're written, and could hurt a user. The map and the
options are as in the first review, unless the case says otherwise. **README.md's times don't hold
for cases 1 and 2.**

1. **Thinly peopled land makes a scan take minutes.** On a grid 200 wide and 175 high, give the
   first 4,000 districts 10,000 people and 1,000 signatures each, and the rest 10 people and 1
   signature. With a limit of 0.5% of the people, it took 145 s, where README.md says "a second or
   two". It took 0.3 s with the rest empty, and 11 s with about as many city districts in twelve
   blocks. I don't call it a bug, since 20,000 districts fit that limit, and README.md says that
   the time grows with those.
2. **A numbering that ignores geography, such as an alphabetical one, triples the time.** That grid,
   with about equal populations and a limit of 5%, took 13 s row by row, and 37 to 42 s shuffled.
   README.md says 9 to 17 s.
3. **A very strong area hides other strong ones.** Take 100 districts with 5 signatures each, but 60
   in district 70, which is a cluster with p = 0.001. Put 500 in each of 10 to 19, and district
   70 is no longer marked, though it signs at 12 times the rate of all the other unmarked ones.
4. **A weak area makes the rest of the map strong.** Take 100 districts with 500 signatures each, but
   none in the last ten, as if their counts hadn't come in. The other 90 are all marked, as five
   clusters. A least excess of 50 leaves none.
5. **One hamlet defeats the refusal of a limit that nobody fits.** Take README.md's five districts,
   with signatures 90, 80, 10, 0, 10, and a limit of 50, meant as 50%. There are no clusters and no
   error, though just 5 of 4,005 people were looked at. With 3 signatures in the hamlet, it's the
   map's only cluster. Any map with a tiny district is open to this.
6. **A cluster that takes in the sea can cost another coastal town its finding.** District 0 has no
   people, and borders all of 1 to 30, which have 100 signatures each, but 200 in 1 and 2, and 145
   in 21 and 22. The only cluster is 0, 1, 2. With the sea numbered last, the second town is a
   cluster too, with p = 0.001.
7. **Smoothing leaves extremes beside empty land.** With populations 1000, 0, 5, 0, 1000 and
   signatures 10, 0, 1, 0, 10, the hamlet keeps its 20%. Without the empty districts it gets 1.7%.
   With populations 1000, 2, 0, 0, 0 and signatures 10, 1, 0, 0, 0, the hamlet is steadied to 4.9%,
   but the empty district beside it is shown at 50%.
8. **Usual signatures from a few earlier petitions give false findings.** I drew pure noise on 25
   rows of 26 districts, about 15 signatures each, with a significance of 0.05. Where the usual
   signatures were a draw of the same size, all 200 maps had clusters, five on average. At 3 times
   the size 90 did, at 10 times 22, and at 100 times 13. README.md asks for "far more", but gives
   no figure, and the call is accepted.
9. **A moor with one person in each district still links a town to a far hamlet.** Populations 1000,
   1, 1, 1, 5, 1000, 1000, with signatures 90, 0, 0, 0, 2, 10, 10 and a limit of 1,500, give one
   cluster of the first five. With 0 for each 1, that's the map that the ticket on empty land
   called a fault.
