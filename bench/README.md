# Timings
To run a benchmark, build it from the package's folder, as in `stet build bench/main.stet -o tmp/bench && tmp/bench`. [The package's README](../README.md) explains the terms that are used here.

These are bench/main.stet's times for one speed, on four cores of an AMD EPYC with AVX-512:

| Modes | Points | Four cores | One core | Plain loop |
|-:|-:|-:|-:|-:|
| 30 | 6,000 | 0.06 ms | 0.11 ms | 1.9 ms |
| 100 | 10,000 | 0.24 ms | 0.78 ms | 25 ms |
| 300 | 30,000 | 2.3 ms | 8.9 ms | 690 ms |

Most of that is spent reading the shapes, so AVX2 is about as fast. If no match stands out, as when all the shapes are alike, every sum is finished, and 100 modes take about nine times as long.

bench/study.stet is a design study of 20 sweeps, each of 100 speeds with about 100 modes of 15,000 points. The package's share of it is 0.9 s and 16 MB. A Tracker holds one copy of the latest speed's shapes, which is 12 MB there.

A spread only costs time at or just after a speed that has a group. There `add` holds a second copy of the earlier speed's shapes until it returns. bench/groups.stet adds 100 modes of 15,000 points, two thirds of them in mixed pairs. That takes 1 to 1.7 times as long as `similarities` if they're mixed at random, and twice as long if every pair needs its shares. If no mode matches any other, so that every track breaks, it's 2.9 to 3.1 times. A group's time grows with the square of its size, on one core: with all those modes in one group, a speed takes 0.13 s. Look-alikes are only sought where modes join a group or split from it. bench/splits.stet has them all do so at every speed, and there that search is at most about a fifth of the time.

Breaks are only worked out when you call `possible_crossings`, which sorts every pair of an end and a beginning at each speed. If every track breaks, that takes about 5 ms a speed for 300 modes, and 0.5 s and 350 MB for 2,000. bench/crossings.stet times both searches.
