# Reviews

## 2027-01-07, of ccb264e (after `--block`)

I ran the built program on real workers, on four processors. I tried wrong and extreme command lines, a grid of 9 × 10^18 rows, blocks with short ends, ties and rivals, brief rounds and rounds of a second, 14 lines of workers with no barrier, and two simulations at once. I also tried workers that write to a disk, get timer signals, have odd names or outnumber the processors, stopping a worker, the simulation or the watcher, a worker's exit, 600 processes and a 90 s watch. Nothing panicked or was slow, and no proposal divided a block or missed a row.

### Bugs

**1. With `--neighbors`, an occasional heavy step gets slabs that are slower, with a promised saving and no warning.**

- Input: three workers in a line, each on its own processor, that exchange edges after every step. Each has 30 ms of work a step. In every 30th step, worker 1 computes for 300 ms more, as for a monitor in its slab. They sleep only to wait for each other. Watch with `--widths 100,100,100 --neighbors --for 12s`.
- Right answer: keep the slabs, or at least a warning. The slabs are even in 29 steps of 30, so moving rows slows those by more than it speeds the other. The same workers on a barrier, watched without the option, get "Keep the present slabs".
- What it did, in three runs of three: "Proposed widths: 83,106,111", "a saving of 16%", and only the line that assumes that they sleep just to wait, which is true here. With `--block 4` it promised 15%.
- I then ran those slabs. A step went from 40.0 ms to 41.2 ms if the extra work moves with the rows, as the program assumes, and to 43 ms if it stays with worker 1. With 400 ms more in every 20th step, 26% was promised, and a step went from 50.0 ms to 50.2 or 55.6 ms.
- The estimate follows NOTES.md's formula, which is the owner's, so a change to it needs the owner's word. README.md's limits for `--neighbors` don't have this case.

**2. Two separate simulations can be reported as one in lockstep, and get new slabs.** That's what a user gets by naming every process of the solver while two jobs run.

- Input:

      python3 test/lockstep.py 20 170 --seconds 9 > tmp/a &
      taskset -c 2,3 python3 test/lockstep.py 10 37 --seconds 9 > tmp/b &
      sleep 1
      tmp/main $(cat tmp/a tmp/b) --widths 100,100,100,100 --for 7s

- Right answer: not in lockstep, no rebalancing and exit 1, by rule 8 of NOTES.md. The pairs never wait for each other, and take about 40 and 190 steps in the watch.
- What it did, in two runs of three: "Saw 29 rounds of 171.2 ms" or nearly that, "Everyone waits for" both worker 2 and worker 4, and "Proposed widths: 147,79,114,60" with "a saving of 40%". It warned about worker 3's sleeps, but said nothing of lockstep.
- Pairs of 20, 100 and 10, 23 ms were also judged, with exit 0, in two runs of two. They got rounds of 85 and 89 ms, which neither pair has. Pairs whose steps are nearer in length, such as 50 and 37 ms, were rightly refused.

### For the owner to decide

README.md or NOTES.md allows each of these, but each could hurt a user. I saw them all.

- **`--block` can say to keep the slabs when an equally even split would save a third.** Use `test/lockstep.py 30 20 20 --rival 1` and `--widths 48,32,32 --block 16`. Worker 1 has more work and competition, and no split "was found". But 32,48,32 has the same heaviest slab, and I measured 40 ms for it, against 60 ms now. Without `--block`, a saving of 21% is proposed. Should a tie go to the split that's faster?
- **One rival can stop every proposal in blocks,** which is NOTES.md's open question. With `50 10 10 --rival 2` and `--widths 500,100,100`, 40% is offered, but with `--block 16` nothing is. The report doesn't say that it's because worker 2's 100 rows aren't whole blocks.
- **With more workers than processors, a heavy slab may never be narrowed.** Six unpinned workers on four processors had 80 ms and five times 15 ms of work. The five compete with each other, so all keep their shares, and I was told to keep the slabs, though each waits for over 55 ms a round.
- **A process that never sleeps is named as the straggler.** I named two workers of 20 and 30 ms, and an unrelated busy process. The report said that everyone waits for that process, "last in 75 of 75 rounds", and proposed slabs with no warning. A mistyped ID or one spinning worker would do that.
- **A worker's own sleep still gets slabs that README.md says are slower, with no warning.** `20 50 20 --sleeper 1 --sleep 25 --sleep-after 1` is promised 40%, and `20 50 40 --sleeper 1 --sleep 25` is promised 4%.

## 2027-01-07, of d69f8ac (where the first review didn't look)

The code is as it was in the first review, and I didn't try its findings again. I ran the built program on real workers, on four processors. In 173 random runs on ten kinds of barrier, a line and a ring, I compared the report with the known answer. In 99 more, with rivals or shared processors, I ran and timed each of the 61 proposals. I also tried steps with an output phase or two unlike phases, pipelines, polling, edges of up to 4 MB, OpenMP threads, helper threads, niced workers, a rival that comes late, a load that moves, a signal as the watcher starts, a low limit on open files and a four-minute watch. Nothing panicked or was slow.

### Bugs

**3. With `--neighbors`, workers that take turns on one processor get slabs that are much slower, with a promised saving and no warning.**

- Input: a line of three workers, of which the last two share a processor.

      python3 test/lockstep.py 40 18 18 --barrier edges --seconds 7 > tmp/pids &
      sleep 0.5
      taskset -pc 1 $(cut -d' ' -f3 tmp/pids)
      sleep 0.5
      tmp/main $(cat tmp/pids) --widths 100,100,100 --neighbors

- Right answer: keep the slabs, or at least a warning. Two processors can't do 76 ms of work in under 38 ms, and a step takes 40 ms now. The same workers on a barrier are told to keep their slabs.
- What it did, in six runs of six: "Proposed widths: 63,96,141" and "A round would take about 25.4 ms, a saving of 36%". It showed no queueing, and added only the line that assumes that they sleep just to wait, which is true here.
- I then ran those slabs, and a step went from 40.0 ms to **50.6 ms**. With 60 ms on one processor and three times 18 ms on another, 52% was promised, and a step went from 60 ms to 85 ms.
- The false promise needs no pinning. Seven unpinned workers of 40 ms and six times 18 ms were promised 46%, and saved 6%. Four of 40, 18, 18 and 18 ms, beside one unrelated busy process, were promised 41%, and saved 17%.
- README.md says that a worker may share a processor unseen if it has "only a millisecond or two of work", and the warning about small slabs stops at 5 ms. These have 18 ms.

**4. Most of the watch can be left out without a word, so the wrong worker is named and the saving is five times too large.**

- Input: three workers on a plain barrier, each on its own processor, with 20, 50 and 20 ms of work. After that barrier, worker 1 computes for 2 ms and then blocks for 200 ms, as when it sends output to a slow server. The others wait for it at a second barrier. Watch with `--widths 100,100,100`.
- Right answer: everyone waits for worker 1 for four fifths of the time, so it should be named (rule 5 of NOTES.md), or there should be a warning or a refusal. Even slabs save about 8%. Without the 2 ms, or with `--neighbors`, the program does warn, and promises 7% or 8%.
- What it did, in three runs of three: "Watched 3 workers for 5.0 s", "Saw 20 rounds of 51.4 ms" or nearly that, "Everyone waits for worker 2", "last in 20 of 20 rounds" and a saving of 38% or 39%, with no warning. Worker 1 was never last. Nothing says that the other four seconds were left out.
- I then ran even slabs, and a step went from 250 ms to 233 ms, which is 7%.
- It's the same with a collector, and with a second of output in every tenth step. It didn't happen when the output took 10 ms or more of processor time. Leaving out such rounds follows NOTES.md's rule that clear rounds hold two thirds of the *work*, so that line may have to change.

### For the owner to decide

README.md or NOTES.md allows each of these, but each could hurt a user. I saw them all.

- **A step with two unlike phases can be told to keep slabs that are far from the best.** `test/lockstep.py 10 60 60 --then 40 10 60` with `--widths 100,100,100` gets "Keep the present slabs". But 143,90,67, which evens out the work, took 100 ms a step against 120 ms now. A light simulation that updates two fields in turn has such steps.
- **A worker that keeps its share can take over the work of one that shares its processor.** On a barrier, with 60, 6 and 6 ms of work and the first two on one processor, 65,100,135 is promised 35%, with no warning. Worker 2 slides onto worker 1's costly rows, and I measured 3%.
- **With a short `--interval` on a full machine, the watcher reports itself as a rival.** `test/lockstep.py 30 30 30 10` is offered about 15%. With `--interval 100us`, worker 4 is "slowed only by competition", and the slabs are to be kept. Nothing says that the rival is the watcher, and a user whose rounds are too brief will try just that option.
- **A barrier that spins for a while before it sleeps gets a wrong report, and no refusal.** That's GCC's OpenMP by default. Threads of 20, 26 and 10 ms were shown as 26, 26 and 18 ms, with worker 1 named first and a saving of 9%. With `OMP_WAIT_POLICY=passive`, worker 2 is named and the saving is 28%. README.md says only that spinning hides the rounds.
