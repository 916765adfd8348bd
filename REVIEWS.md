# Reviews

## 2027-01-07, of ccb264e (after `--block`)

I ran the built program on real workers, on four processors. I tried wrong and extreme command lines, a grid of 9 × 10^18 rows, blocks with short ends, ties and rivals, brief rounds and rounds of a second, 14 lines of workers with no barrier, and two simulations at once. I also tried workers that write to a disk, get timer signals, have odd names or outnumber the processors, stopping a worker, the simulation or the watcher, a worker's exit, 600 processes and a 90 s watch. Nothing panicked or was slow, and no proposal divided a block or missed a row.

### Bugs

**1. With `--neighbors`, an occasional heavy step gets slabs that are slower, with a promised saving and no warning.**

- Input: three workers in a line, each on its own processor, that exchange edges after every step. Each has 30 ms of work a step. In every 30th step, worker 1 computes for 300 ms more, as for a monitor in its slab. They sleep only to wait for each other. Watch with `--widths 100,100,100 --neighbors --for 12s`.
- Right answer: keep the slabs, or at least a warning. The slabs are even in 29 steps of 30, so moving rows slows those by more than it speeds the other. The same workers on a barrier, watched without the option, get "Keep the present slabs".
- What it did, in three runs of three: "Proposed widths: 83,106,111", "a saving of 16%", and only the line that assumes that they sleep just to wait, which is true here. With `--block 4` it promised 15%.
- I then ran those slabs. A step went from 40.0 ms to 41.2 ms if the extra work moves with the rows, as the program assumes, and to 43 ms if it stays with worker 1. With 400 ms more in every 20th step, 26% was promised, and a step went from 50.0 ms to 50.2 or 55.6 ms.
- The estimate follows NOTES.md's formula, which is the owner's, so a change to it needs the owner's word. README.md's limits for `--neighbors` don't have this case.

**2. Two separate simulations can be reported as one in lockstep, and get new slabs.** That's what a user gets by naming every process of the solver while two jobs run.

- Input:

      python3 test/lockstep.py 20 170 --seconds 9 > tmp/a &
      taskset -c 2,3 python3 test/lockstep.py 10 37 --seconds 9 > tmp/b &
      sleep 1
      tmp/main $(cat tmp/a tmp/b) --widths 100,100,100,100 --for 7s

- Right answer: not in lockstep, no rebalancing and exit 1, by rule 8 of NOTES.md. The pairs never wait for each other, and take about 40 and 190 steps in the watch.
- What it did, in two runs of three: "Saw 29 rounds of 171.2 ms" or nearly that, "Everyone waits for" both worker 2 and worker 4, and "Proposed widths: 147,79,114,60" with "a saving of 40%". It warned about worker 3's sleeps, but said nothing of lockstep.
- Pairs of 20, 100 and 10, 23 ms were also judged, with exit 0, in two runs of two. They got rounds of 85 and 89 ms, which neither pair has. Pairs whose steps are nearer in length, such as 50 and 37 ms, were rightly refused.

### For the owner to decide

README.md or NOTES.md allows each of these, but each could hurt a user. I saw them all.

- **`--block` can say to keep the slabs when an equally even split would save a third.** Use `test/lockstep.py 30 20 20 --rival 1` and `--widths 48,32,32 --block 16`. Worker 1 has more work and competition, and no split "was found". But 32,48,32 has the same heaviest slab, and I measured 40 ms for it, against 60 ms now. Without `--block`, a saving of 21% is proposed. Should a tie go to the split that's faster?
- **One rival can stop every proposal in blocks,** which is NOTES.md's open question. With `50 10 10 --rival 2` and `--widths 500,100,100`, 40% is offered, but with `--block 16` nothing is. The report doesn't say that it's because worker 2's 100 rows aren't whole blocks.
- **With more workers than processors, a heavy slab may never be narrowed.** Six unpinned workers on four processors had 80 ms and five times 15 ms of work. The five compete with each other, so all keep their shares, and I was told to keep the slabs, though each waits for over 55 ms a round.
- **A process that never sleeps is named as the straggler.** I named two workers of 20 and 30 ms, and an unrelated busy process. The report said that everyone waits for that process, "last in 75 of 75 rounds", and proposed slabs with no warning. A mistyped ID or one spinning worker would do that.
- **A worker's own sleep still gets slabs that README.md says are slower, with no warning.** `20 50 20 --sleeper 1 --sleep 25 --sleep-after 1` is promised 40%, and `20 50 40 --sleeper 1 --sleep 25` is promised 4%.
