# Reviews

## 2027-01-08, at a5cd5b7
No track, link or similarity was wrong, no crossing was lost or doubled, and nothing panicked. There are two small bugs. Below, the mesh, the ripple and "20 A" are as in the offsets ticket: the mesh has 100 teeth, the ripple is README.md's, A is [1, 0], B is [0, 1], and the weights are 1 unless given.

### Tried
All through a separate program that added the package.
- 30,000 sweeps against exact fractions, with offsets, harmonics, 0 Hz modes, empty speeds, points on a line and speeds at a turn. All 136,413 crossings and possible crossings agreed.
- 4,000 sweeps against a model written for the review, with 2 to 4,100 points, twins and near twins, zero weights, shapes scaled by 1e-290 to 1e290, thresholds and spreads from 0 to 1, and refused speeds among good ones. Tracks and groups were the same, and similarities and shares were within 1e-14.
- Times for 2,000 identical or unrelated modes, 100,000 speeds and 2 million points, with and without spreads and offsets. The slowest was 15 s, for two speeds with 2,000 modes in one group.
- README.md's examples, the demo, and the gaps that README.md and NOTES.md name.

### Bugs
1. **A refusal gives a reason that isn't true.** Call `crossings` with `Excitation.rotation("r", 0.0).offset_by(100.0)`, as someone might for a steady 100 Hz. It's rightly refused, and README.md promises that the `Problem` says what's wrong, which is that its order isn't above 0. It says "excitation 0 has no positive, finite frequency", though `hertz_at` gives 100.
2. **A crossing can be less accurate than README.md called proved.** At 7 rpm: 11.6666667 A. At 17 rpm: 28.3333333 A. In exact arithmetic on the stored numbers, the mesh crosses at 12 rpm, and README.md promised that to about 1.7e-13. The answer is 12.000000133226763. That's too little to hurt anyone, so the review corrects README.md, and the code needn't change.

### Gaps for the owner to decide
Each follows the rules as written, but could hurt a user. The first four hide a resonance.
1. **Should a break that both legs pass through be reported twice?** At 10 rpm: 30 A. At 14 rpm: 30 B. The ripple has a possible crossing at 10.8 rpm, and none at 13.2, where an unbroken track has its second. NOTES.md asks this too.
2. **Should two broken tracks that trade sides give a warning?** At 11.9 rpm: 18 Hz [1, 0, 0, 0] and 22 Hz [0, 1, 0, 0]. At 12.1 rpm: 22 Hz [1, 0, 0.6, 0] and 18 Hz [0, 1, 0, 0.6]. Each is 0.74 like its old self and crosses the mesh, but breaks are paired by frequency, so both searches are empty.
3. **Should a mode that's missing at one speed give one?** With 20 A at 6 and 18 rpm, and no modes at 12, both searches for the mesh are empty.
4. **Are six decimal places enough where weights differ greatly?** The weights are [1e8, 1], and [1, 1] and [1, -1] trade 18 Hz and 22 Hz between 11.9 and 12.1 rpm. They're linked by frequency, so both mesh crossings are lost.
5. **Should a group's shape that's linked already still count toward a share?** The spread is 0.001. At 6 rpm: 20 Hz [1, 0, 0] and 20 Hz [0, 1, 0]. At 7 rpm: 20 Hz [1, 0, 0] and 500 Hz [1, 0, 0.3]. The second track jumps to 500 Hz, with a similarity of 0 and a share of 0.92, so what was a possible crossing becomes a certain one. README.md only warns of unrelated links for too wide a spread.
6. **Should a track leave a group as the mode that it entered?** With that spread, take 10 A and 30 B, then a 20 Hz pair [0.8, 0.6] and [-0.6, 0.8], then a 20 Hz pair [0.6, 0.8] and [-0.8, 0.6], then 30 A and 10 B. The track that began as A ends as B.
7. **Is it all right that `Excitation { name, order } = source` no longer builds?** The ticket says that programs with no offset build as they are. NOTES.md asks this too.

A chain of eight shapes that are only just kept ended a track at a threshold of 1 in all of 50 tries, and one of seven in none. README.md said nine. Rule 10's exception covers it.

## 2027-01-08, at 8430e68
A second review of the same code, which looked where the first didn't. There's one new bug: a program that adds the package can't be released. No answer broke a rule, and nothing panicked. The first review's bug 1 is still open.

### Tried
- Adding the package to a new program, and building and releasing that.
- 1,200 sweeps built from a known answer, with a spread: 61 speeds, up to 24 families of one to four modes that pass through each other, shapes mixed anew at right angles, and up to 25% noise. No track ended or left its family, and all 1.3 million crossings were right. Mixes that aren't at right angles did as well with no noise and no shape left out. For the rest, see gap 4.
- 200 sweeps of 120 speeds whose drift and number of modes keep changing, with local shapes, uneven weights, refused speeds, and trackers copied partway. All 832,675 links were those of the whole matrix.
- The same sweeps on one core and on three, without AVX-512, as a release, and with several trackers at once. Links, similarities and shares were the same to the last bit.
- Memory over 3,000 speeds, times for tiny and decaying shapes, speeds and frequencies near the largest float, and bench/'s main, study and groups.

### Bugs
1. **A program that adds the package can't be released.** Run `stet new app tool`, add the package there as README.md says, and replace the starter's code and tests with README.md's first example. `stet release` should write out/main, since SPEC.md asks for a package that other programs import, and a release is the only build that's meant for shipping. It builds nothing, and exits with 1:
   ```text
   release: FAILED: 2 claims aren't proved (deps/wind.campbell/campbell.stet:243, deps/wind.campbell/src/matching.stet:191).
   ```
   That's with stet 20270105-b000e3838. It fails the same way on a second try, with `--thorough`, with an empty cache, after `stet prove deps` has passed, and with the package's proofs/ copied into the program. A program that only calls `similarities` fails too, at src/shapes.stet:99. One that only uses `Excitation` is released. `stet build` works, and so does `stet release` of the package itself and of its demo, so the fault only shows from outside.

### Gaps for the owner to decide
The first two hide a resonance.
1. **Should a negative shaft ratio lose its sign when there's an offset?** Someone may write the slip as the grid's frequency less the generator's: `Excitation.rotation("slip", -250.0).offset_by(50.0)`. That's accepted, but has 75 Hz at 6 rpm, where the slip has 25. With 20 A at 6 and 18 rpm, both searches are empty, where README.md's slip crosses at 7.2 and 16.8 rpm. Only a comment in the code hints that the sign is dropped, and an `order` of -250 is refused.
2. **May a spread take a warning away?** The first review's gap 5 can. At 11 rpm: 20 Hz [1, 0, 0, 0] and 20 Hz [0, 1, 0, 0]. At 13 rpm: 23 Hz [1, 0, 0, 0], 20 Hz [0, 1, 0, 0.6] and 500 Hz [1, 0, 0.3, 0]. Without a spread, the mesh has a possible crossing at 12 rpm and 20 Hz. With one of 0.001, the second track jumps to 500 Hz, and both searches are empty.
3. **Is it all right that a slightly wide spread takes minutes?** Take 100 speeds of 300 unrelated modes with 30,000 points, at 10, 20, … 3,000 Hz, in which only the highest shape changes. That takes 0.7 s with no spread or one of 0.001, 33 s with 0.005, and 143 s with 0.01, which chains 202 modes into a group. Each gives 399 tracks. README.md says that a group's time grows with the square of its size, but its only example is 0.13 s a speed.
4. **Should README.md advise giving a group's shapes at right angles?** It says that they needn't be, and warns of those that are nearly mixes of each other. With 10% noise in each shape, freely drawn mixes ended a track in all 300 of the sweeps that were tried, and with 1% in 34. Mixes at right angles ended none, even with 25%.
5. **Should rigid-body modes be grouped?** A solver gives them as noise near 0 Hz. At 6 rpm: 0.00001 A and 0.00003 B. At 18 rpm: 0.00002 Hz [1, 1] and 0.00004 Hz [1, -1]. A spread of 0.001 finds no group, so both tracks end. If the noise is negative, as in -1e-7 Hz, the whole speed is refused.
