# Timings
bench/main.stet times a congested street grid. Its searches use every core, and the answer doesn't depend on how many there are. Time grows with the number of origins, counted once for each class that leaves them, times the size of the network, however short the trips are, and every node takes memory even if no link uses it. These times are from four cores of a machine whose speed varies by a third or more:

| Links | Demands | Tolerance | Demand tolerance | Selfish | Planned | Memory |
|-:|-:|-:|-:|-:|-:|-:|
| 3,480 | 10,000 | 1e-6 | 1e-3 | 0.05 s | 0.12 s | 13 MB |
| 39,600 | 90,000 | 1e-5 | 1e-3 | 6 s | 10 s | 140 MB |
| 39,600 | 1,000,000 | 1e-4 | 1 | 19 s | 37 s | 1.1 GB |
| 39,600 | 1,000,000 | 1e-4 | 1e-3 | 37 s | 44 s | 1.2 GB |

The default demand tolerance costs nothing if every demand meets it by the time that the gap meets the tolerance. Otherwise it takes more rounds, and slower ones, which can double the time of the largest grid. A town with one jammed road takes about as long as it would without the jam, where the gap alone would stop at once.

**Three classes take 3 to 5 times as long as one,** and up to 3 times the memory. With `--classes`, the benchmark splits each demand among two kinds of cars and one of trucks, with tolls on the main roads. That's three times the searches and the demands, and it takes more rounds too. The tolerance is 1e-5:

| Links | Classes | Demands | Selfish | Planned | Memory |
|-:|-:|-:|-:|-:|-:|
| 3,480 | 1 | 10,000 | 0.05 s | 0.08 s | 9 MB |
| 3,480 | 3 | 30,000 | 0.2 s | 0.35 s | 20 MB |
| 39,600 | 1 | 90,000 | 6 s | 10 s | 140 MB |
| 39,600 | 3 | 270,000 | 27 s | 49 s | 400 MB |

**With 2% more traffic, a start makes a run 2 to 7 times as fast.** With `--start`, the benchmark times that run from nothing, and from the first answer. The tolerance is 1e-5, or 1e-4 in the last row. The earlier answer stays in memory while you hold it, and the new one has its own copy of the routes.

| Links | Classes | Demands | Selfish | With a start | Planned | With a start |
|-:|-:|-:|-:|-:|-:|-:|
| 3,480 | 1 | 10,000 | 6 rounds, 0.05 s | 2 rounds, 0.02 s | 8 rounds, 0.1 s | 2 rounds, 0.03 s |
| 3,480 | 3 | 30,000 | 8 rounds, 0.23 s | 2 rounds, 0.07 s | 9 rounds, 0.47 s | 2 rounds, 0.13 s |
| 39,600 | 1 | 90,000 | 10 rounds, 7 s | 2 rounds, 1.2 s | 15 rounds, 14 s | 5 rounds, 6 s |
| 39,600 | 3 | 270,000 | 13 rounds, 26 s | 2 rounds, 4 s | 16 rounds, 71 s | 4 rounds, 16 s |
| 39,600 | 1 | 1,000,000 | 12 rounds, 40 s | 2 rounds, 8 s | 12 rounds, 50 s | 3 rounds, 14 s |

**A sorted trip table takes as long as a shuffled one, and full queues take seconds.** bench/meshes.stet times square meshes of queues, with the default options:

| Links | Demands | Arguments | Selfish | Planned |
|-:|-|-|-:|-:|
| 960 | 65,536, listed by origin | `16 0.88` | 8 rounds, 0.7 s | 10 rounds, 2.5 s |
| 1,520 | 4,000, which leave room | `20 2.5 4000` | 11 rounds, 0.6 s | 12 rounds, 1 s |
| 1,520 | 4,000, which nearly fill it | `20 2.95 4000` | 16 rounds, 1.3 s | 19 rounds, 1.8 s |
| 1,520 | 4,000, which overload it | `20 4 4000` | 20 rounds, 2.1 s | 22 rounds, 3.2 s |
