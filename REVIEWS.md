# Reviews

## 2027-01-09, at ad73588: no bug found

### What I tried
All of it went through the Go package and a release build, from a caller that isn't committed.
- 150,000 random maps, against smoothing, scanning and joining that I wrote separately. They had
  ties, empty districts, untidy neighbor lists, totals near 10^12, usual signatures and least
  excesses. All agreed. Where a chain was over the limit, I checked only the totals and the limit.
- P-values on small maps, against every possible reallocation. On pure noise, with from 3 to about
  10^12 signatures, a significance of 0.05 raised false alarms on 4.0% to 5.7% of maps.
- 200,000 calls with arrays cut short or given odd numbers, an output that overlaps an input, and
  memory running out in mid-scan. Every error left the service running.
- 300 goroutines at once, with failing calls among them, other numbers of cores, and thousands of
  calls in a row. The answers were the same, and the calls in a row leaked no memory.
- Slopes, stripes, tiny petitions and lopsided usual signatures on 35,000 districts, with a limit of
  5%, took 5 to 13 s. A million districts, with a limit of 50 of them, took 25 s and 4.5 GB.
- README.md's three examples print what it says.

### For the owner to decide
README.md or NOTES.md allows each of these but the last, and each could hurt a user. Unless it says
otherwise, districts have 1,000 people and lie in a row, and a scan has a limit of 20,000, 999
reallocations, a significance of 0.01 and seed 1.

1. **The ticket's rail line can still come out in pieces, though the line fits the limit.** Take 25
   rows of 26 districts with 150 signatures each, but 300 in districts 315 to 334, with joining and
   a significance of 0.05. The parts take in 24 ordinary districts beside the line's 20, and those
   count toward the limit. So a limit of 20,000 gives four clusters, 32,500 gives two, and 65,000
   gives one, of 44 districts. With random counts, the line was one cluster on 0, 75 and 197 of 200
   maps. A least excess of 70 gives just the line, even at 20,000. This bears on the first open
   question in NOTES.md: may a joined cluster be over the limit?
2. **A sea that's given as one empty district links its whole coast.** Take 30 districts with 20
   signatures each, but 400 in the first and 300 in the last, and a 31st with no people that borders
   them all. The two ends are reported as one cluster, along with districts 27 and 28 and the sea.
3. **A city over the limit is passed over without a word.** Signatures 10, 5000, 10, 10, with 20,001
   people in the second district, give no clusters and no error.
4. **One signature can be a cluster where the usual is 0.** Signatures 1, 100, 100, 100, with usual
   0, 100000, 100000, 100000, mark the first district, with p = 0.004. A new district that has no
   history would look like that.
5. **The numbering decides some findings.** On a 10 by 10 grid with 100 signatures each, a limit of
   50,000 and a significance of 0.05, 132 in districts 44 and 54 is a cluster with p = 0.007. The
   same in 44 and 45 is none. Nor is a whole row of ten with 125.
6. **A district where nobody signed can be colored as strong.** Signatures 500, 0, 500, and then
   seven districts with 20, give the first three the number 1.
7. **A tiny district can stay extreme.** 5 signatures from 5 people, between two districts at 1%, are
   smoothed only to 50%.
8. **Very wide support can be put down to chance.** 880 signatures, beside five districts with 800,
   are no cluster at a significance of 0.05.
9. **Two empty districts keep two towns apart, even with joining.** Signatures 500, 0, 0, 500, 20, 20,
   20, 20, with no people in the second and third, give two clusters.
10. **A service that uses `go mod vendor` doesn't build,** since `lib/petition.h` isn't copied. The
    way that README.md gives works.
