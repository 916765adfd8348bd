# Notes

## Open questions about the spec

None.

## Rules that must always hold

1. Watching never changes my simulation: the watcher only reads /proc.
2. The proposed slabs are whole numbers of rows, each at least one, and cover my grid exactly. With `--block`, no boundary falls inside a block.
3. A worker that's slowed only by competition keeps its share.
4. When my rounds are too brief to distinguish, I'm offered no rebalancing.
5. The worker that's named is the one the others wait for. With `--neighbors`, that's where the delay starts, and never one that only passes it along, whatever the order of the slabs.
6. The saving that I'm promised is that of the very widths that are proposed, and I'm never told to change to a split that's expected to be no faster.
7. I'm never promised a round that needs more processor time than my workers' processors have.
8. Time that a worker spends waiting for a slower one is never held against giving it more rows.
9. The warnings only add words. They never change the rounds, the workers that are named, the widths, the first estimate or the exit code.

Those hold on every kind of barrier, and with `--neighbors`. The rest apply only without it.

10. The rounds, the worker that's named and the estimated saving don't depend on how my workers pass their barrier, and competition isn't mistaken for work.
11. When my workers don't start their steps together, I'm offered no rebalancing. In a watch of 20 steps or more, I'm told that they don't seem to be in lockstep.
12. The time that the last worker spends in a sleep of its own is never promised as a saving.
13. When slabs come with no warning about sleeps, keeping every sleep would lengthen the estimate by no more than 1 ms, or by no more than 2% of the present round. A sleep that the rounds take for a barrier needs no warning.

## Other rules

### Causes and slabs

- Causes go by the average round. A worker has competition if it's queued for more than a tenth as long as it works, and for more than 0.5 ms a round, even if that's for another worker.
- A worker has more work if it's over 2% above the average, or over 10% if it has competition. One with both may have its slab changed, by its work alone.
- Time that's lost to a disk, a stop signal, a CPU quota or a hypervisor isn't competition, and is expected to stay. If a worker that's named loses over a tenth of the round so, the report says that, whatever else slows it.
- A slab that keeps its share may still slide along the grid, all or part of the way that evens out the others, but not just to find cheaper rows. If it would divide a block where it is, it first slides to the nearest start of one that leaves the others a block each.
- A split is most even if no other has a lighter heaviest slab, leaving aside slabs of one block and those that keep their share. Where that leaves a choice, earlier slabs get more blocks. A small slab may grow without limit.
- A block is a whole number of rows, at least 1, and is one row without `--block`. The advice to keep the slabs names the block's rows, unless that's 1.
- A worker's group is all the workers that may run only on its processors, as the watch begins. All the workers together are a group too, with every processor that any may run on. No group has more processors than are online.
- No estimate is shorter than any group's new work divided by its number of processors. Slabs are chosen, and the 2% is judged, by such estimates.

### Warnings, in the report's order

- If all the workers wait together for over a tenth of the round, the report warns that the real straggler may be another. That's the time after the last finish, or with `--neighbors` the least waiting. It's expected to stay, and slabs may still be proposed.
- If any group outnumbers its processors, a line says so, just before the first estimate or at the end of the advice to keep the slabs.
- Without `--neighbors`, proposed slabs get a second estimate, in which every sleep before a worker's finish stays, whoever is last. Waiting at the barrier isn't such a sleep, but one that's seen before any computing is. It's given just if it's beyond both margins of rule 13, and is "no faster than now" if its change rounds to 0%. It names the worker with the most time in sleeps that the first estimate took for waits.
- With `--neighbors`, proposed slabs come with a line about what they assume. There's then a warning if the longest waits of the worker that waits most, one for every five rounds, rounding down, hold over half of its waiting.
- One warning names all the workers that have under 5 ms of work and no competition, and whose work the proposal more than doubles.
- Without `--neighbors`, if the time outside the reported rounds is over a tenth of the watch plus two average rounds, the report says what part they cover. With proposed slabs, it adds what the first estimate saves in those rounds, as a part of the whole watch.
- Where workers tie for being named, here or for waiting least, the lowest number is named.

### Finding the rounds, without --neighbors

- A wakeup is for a message if the worker is seen asleep again before it has stalled or had 1 ms of processor time. A worker that wakes for a message is still waiting.
- Each barrier ends a round, so a step with two stretches of computing, each ending at one, is two rounds. A sleep of all the workers but one ends a round too, however short it is. A round that ends in the last few samples of a watch isn't counted.
- A wakeup doesn't end a round in these cases:
  - One worker stops computing at it, while another computes straight through it.
  - A worker that has been waiting goes on waiting, while others compute straight through it. If at most one does, as at a barrier, the waiting worker has to have slept through it, or been woken apart from the rest, or for less than half as much work as it had already done.
  - A worker that waited for the previous round's end, and has waited again since, computes straight through it beside one that hasn't. Both waits have to be 5 ms or longer.
- A round is too brief if its length, or its busiest worker's work, is under five times the longest gap between samples in which someone slept or woke. So it is if messages take more than a fifth of its processor time.
- A round isn't clear if it's too brief, or if half of the workers wake partway through it, other than for a message, which a wakeup before any finish can't be. Nor is it if one worker starts partway through, just as another finishes, unless it starts the next round with the rest or is the only one that's last.
- Only clear rounds are reported. There have to be five, and they have to hold two thirds of the work in all the rounds that were found.
- The rounds are also too brief if the median worker sleeps more than eight times for each clear round. From 128 workers on, each doubling allows one more.
- Workers aren't in lockstep if the last third of the watch's work has five wakeups of the last two kinds above, and no end of a round. Nor are they if the watch would otherwise be judged, but two or more each slept fewer times in the whole watch than a tenth of its clear rounds, and those are all named. Any refusal for not being in lockstep suggests `--neighbors`.

### Who is last, without --neighbors

- Who is last, and so whose sleeps are its own, is decided for each round by itself.
- Workers that finish between the same two samples are last together. But one that woke in the round's last eighth, from a sleep of more than a sample, isn't last if another didn't. If all finish together, nobody is last, and their sleeps are still their own.
- A worker that wakes alone in the round's last eighth, and computes until the others wake together, is last. That's unless it woke just as the last of them finished, when it was the first to be released.
- The report names the worker that's most often last, and any other that's last in a quarter of the rounds and has more work or competition.
- The estimate is the average of the clear rounds, with each worker's finish moved by the change in its work, and in its queueing if it has a rival. The rounds share that change by how long their busiest workers computed, to within 10 ms, and not by their lengths.

### With --neighbors

- A round is a stretch of computing between waits, with at least 1 ms of processor time. Anything shorter is for a message, and a stall that's seen isn't a wait. The number of rounds is that of the worker with the most, counting any stretch that ends during the watch.
- A worker's work includes its messages. Its waiting is the time in which it wasn't working, queued or seen stalled, but no less and no more than its samples allow.
- One wait is as long as the worker was seen to sleep right through. It goes on after a message, unless messages have taken over a fifth of the worker's processor time.
- After the worker that waits least, the report names, by number, any other that waits at most 2% of a round longer, and has more work or competition.
- What a worker needs in an estimated round is its new work, its queueing and the time that it loses off the processor.
- A refusal gives the first of these reasons that applies:
  1. The rounds are too brief. The busiest worker's work in a round is under five times the average gap between samples, or the median worker sleeps more often than it may without the option. With no rounds, it may sleep as often as in one.
  2. There are no rounds, or fewer than 20.
  3. Some workers were seen asleep, without waking even for a message, for half of the watch or more. Each is named.
- Once any have been counted, the rounds are also too brief if they may be more than were counted, and so many that they'd span under five samples. They may be as many as a worker's sleeps if messages take over half of its processor time, twice its stretches if they take over a fifth, and otherwise just its stretches if it waits for over a quarter of the watch. The lowest of those numbers is used.
