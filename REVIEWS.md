# Reviews

## 2027-01-08, at a5cd5b7
No track, link or similarity was wrong, no crossing was lost or doubled, and nothing panicked. There are two small bugs. Below, the mesh, the ripple and "20 A" are as in the offsets ticket: the mesh has 100 teeth, the ripple is README.md's, A is [1, 0], B is [0, 1], and the weights are 1 unless given.

### Tried
All through a separate program that added the package.
- 30,000 sweeps against exact fractions, with offsets, harmonics, 0 Hz modes, empty speeds, points on a line and speeds at a turn. All 136,413 crossings and possible crossings agreed.
- 4,000 sweeps against a model written for the review, with 2 to 4,100 points, twins and near twins, zero weights, shapes scaled by 1e-290 to 1e290, thresholds and spreads from 0 to 1, and refused speeds among good ones. Tracks and groups were the same, and similarities and shares were within 1e-14.
- Times for 2,000 identical or unrelated modes, 100,000 speeds and 2 million points, with and without spreads and offsets. The slowest was 15 s, for two speeds with 2,000 modes in one group.
- README.md's examples, the demo, and the gaps that README.md and NOTES.md name.

### Bugs
1. **A refusal gives a reason that isn't true.** Call `crossings` with `Excitation.rotation("r", 0.0).offset_by(100.0)`, as someone might for a steady 100 Hz. It's rightly refused, and README.md promises that the `Problem` says what's wrong, which is that its order isn't above 0. It says "excitation 0 has no positive, finite frequency", though `hertz_at` gives 100.
2. **A crossing can be less accurate than README.md called proved.** At 7 rpm: 11.6666667 A. At 17 rpm: 28.3333333 A. In exact arithmetic on the stored numbers, the mesh crosses at 12 rpm, and README.md promised that to about 1.7e-13. The answer is 12.000000133226763. That's too little to hurt anyone, so the review corrects README.md, and the code needn't change.

### Gaps for the owner to decide
Each follows the rules as written, but could hurt a user. The first four hide a resonance.
1. **Should a break that both legs pass through be reported twice?** At 10 rpm: 30 A. At 14 rpm: 30 B. The ripple has a possible crossing at 10.8 rpm, and none at 13.2, where an unbroken track has its second. NOTES.md asks this too.
2. **Should two broken tracks that trade sides give a warning?** At 11.9 rpm: 18 Hz [1, 0, 0, 0] and 22 Hz [0, 1, 0, 0]. At 12.1 rpm: 22 Hz [1, 0, 0.6, 0] and 18 Hz [0, 1, 0, 0.6]. Each is 0.74 like its old self and crosses the mesh, but breaks are paired by frequency, so both searches are empty.
3. **Should a mode that's missing at one speed give one?** With 20 A at 6 and 18 rpm, and no modes at 12, both searches for the mesh are empty.
4. **Are six decimal places enough where weights differ greatly?** The weights are [1e8, 1], and [1, 1] and [1, -1] trade 18 Hz and 22 Hz between 11.9 and 12.1 rpm. They're linked by frequency, so both mesh crossings are lost.
5. **Should a group's shape that's linked already still count toward a share?** The spread is 0.001. At 6 rpm: 20 Hz [1, 0, 0] and 20 Hz [0, 1, 0]. At 7 rpm: 20 Hz [1, 0, 0] and 500 Hz [1, 0, 0.3]. The second track jumps to 500 Hz, with a similarity of 0 and a share of 0.92, so what was a possible crossing becomes a certain one. README.md only warns of unrelated links for too wide a spread.
6. **Should a track leave a group as the mode that it entered?** With that spread, take 10 A and 30 B, then a 20 Hz pair [0.8, 0.6] and [-0.6, 0.8], then a 20 Hz pair [0.6, 0.8] and [-0.8, 0.6], then 30 A and 10 B. The track that began as A ends as B.
7. **Is it all right that `Excitation { name, order } = source` no longer builds?** The ticket says that programs with no offset build as they are. NOTES.md asks this too.

A chain of eight shapes that are only just kept ended a track at a threshold of 1 in all of 50 tries, and one of seven in none. README.md said nine. Rule 10's exception covers it.
