# Notes

## Open questions about the spec

None.

## Rules that must always hold

Rules 5, 7, 8, 10 and 11 are about lockstep, who is last and the second estimate, and apply only without `--neighbors`.

1. The proposed slabs are whole numbers of rows, each at least one, and cover my grid exactly.
2. A worker that's slowed only by competition keeps its share, on every kind of barrier, and with `--neighbors`.
3. When my rounds are too brief to distinguish, I'm offered no rebalancing, on every kind of barrier, and with `--neighbors`.
4. I'm never told to change to a split that's expected to be no faster.
5. The worker that's named as last is the one the others wait for, and competition isn't mistaken for work.
6. Watching never changes my simulation: the watcher only reads /proc.
7. The rounds, the worker that's named and the estimated saving don't depend on how my workers pass their barrier.
8. When my workers don't start their steps together, I'm told that they don't seem to be in lockstep, and offered no rebalancing. That covers watches of 20 steps or more. A shorter one still offers no rebalancing.
9. Time that a worker spends waiting for a slower one is never held against giving it more rows.
10. The time that the last worker spends in a sleep of its own is never promised as a saving.
11. When slabs come with no warning about sleeps, keeping every sleep would lengthen the estimate by no more than 1 ms, or by no more than 2% of the present round. A sleep that the rounds take for a barrier needs no warning.
12. The warnings only add words. They never change the rounds, the workers that are named, the widths, the first estimate or the exit code.
13. With `--neighbors`, the worker that's named is where the delay starts, and never one that only passes it along, whatever the order of the slabs.
14. With `--block`, no proposed boundary falls inside a block.
15. The saving that I'm promised is that of the very widths that are proposed.
16. I'm never promised a round that needs more processor time than my workers' processors have.

## Other rules

Those on finding the rounds, lockstep, who is last and the second estimate apply only without `--neighbors`.

- A worker's share is its number of rows. A slab that keeps its share may still slide along the grid, all or part of the way that evens out the others. It isn't slid just to find it cheaper rows.
- A cost belongs to the rows, and not to the worker. A slab's processor time is spread evenly over its rows, and a row takes its cost along when a boundary moves.
- A small slab may grow without limit.
- Workers that compete with each other have competition too.
- A step with two stretches of computing, each ending at a barrier, is two rounds.
- A very short sleep ends a round if all the workers but one sleep at that moment, since it looks just like a barrier after an even stretch of work.
- A wakeup doesn't end a round if one worker stops computing at it while another computes straight through it.
- Nor does it if a worker that has been waiting goes on waiting while others compute straight through it. If at most one does, as at a barrier, the waiting worker has to have slept through it, or been woken apart from the rest, or for less than half as much work as it had already done.
- Nor does it if a worker that waited for the previous round's end, and has waited again since, computes straight through it beside one that hasn't. Both waits have to be 5 ms or longer.
- Workers aren't in lockstep if the last third of the watch's work has five such wakeups and no end of a round.
- Nor are they if the watch would otherwise be judged, but two or more each slept fewer times than a tenth of its clear rounds. Every sleep in the whole watch counts, however short, and the refusal names all those workers.
- The refusal for not being in lockstep suggests `--neighbors`.
- A round whose end falls in the last few samples of a watch isn't counted.
- A round is too brief if its length, or its busiest worker's work, is under five times the longest gap between samples in which someone slept or woke.
- A round is also too brief if messages take more than a fifth of its processor time.
- A round in which half of the workers wake partway through, other than for a message, isn't counted as clear. A wakeup before any worker has finished isn't for a message.
- Nor is a round clear if one worker starts partway through, just as another finishes, unless it starts the next round with the rest or is the only one that's last.
- Only clear rounds are reported. There have to be five, and they have to hold two thirds of the work in all the rounds that were found.
- The rounds are also too brief if the median worker sleeps more than eight times for each clear round. From 128 workers on, each doubling allows one more.
- When the rounds can't be judged, the report says why, and lists each worker's totals for the whole watch.
- Causes go by the average round.
- A worker has competition if it's queued for more than a tenth as long as it works, and for more than 0.5 ms a round.
- A worker has more work if it's over 2% above the average, or over 10% if it has competition. One with both may have its slab changed, by its work alone.
- Time that's lost to a disk, a stop signal, a CPU quota or a hypervisor isn't competition, and is expected to stay as it is.
- A change in a worker's work is shared among the rounds by how long their busiest workers computed, and not by their lengths.
- Workers that finish between the same two samples are last together. If that's all of them, nobody is last, and their sleeps are still their own.
- But of those, one that woke in the round's last eighth, from a sleep of more than a sample, isn't last if another didn't.
- A worker that wakes alone in the round's last eighth, and computes until the others wake together, is last. That's unless it woke just as the last of them finished, when it was the first to be released.
- Who is last, and so whose sleeps are its own, is decided for each round by itself. A worker that isn't last is taken to be waiting whenever it sleeps.
- The report names the worker that's most often last, and any other that's last in a quarter of the rounds and has more work or competition.
- If a worker that's named loses over a tenth of the round off the processor, the report says so, whatever else slows it.
- If over a tenth of the average round comes after the last finish, the report warns that the real straggler may be another. It still proposes slabs, and expects that time to stay.
- A worker's group is all the workers that may run only on its processors, as the watch begins. All the workers together are a group too, with every processor that any of them may run on. No group has more processors than are online.
- No estimate, first or second, is shorter than any group's new work divided by its number of processors. Slabs are chosen, and the 2% is judged, by such estimates.
- If any group outnumbers its processors, a line says so, just before the first estimate or at the end of the advice to keep the slabs. There's none without `--widths`.
- A split is proposed only if it's expected to save at least 2%.
- Proposed slabs get a second estimate, in which every sleep before a worker's finish stays, in every round, whoever is last. Waiting at the barrier isn't such a sleep, but one that's seen before any computing is. It's given in a warning just if it's beyond both margins of rule 11.
- That warning names the worker with the most time in sleeps that the first estimate took for waits, and the lowest number in a tie. It says "no faster than now" if the change rounds to 0%.
- If the proposal more than doubles the work of workers that have under 5 ms a round, and no competition that was seen, one warning names them all. It comes after the one about sleeps.
- Neither of those two warnings is given when no slabs are proposed.
- Without `--neighbors`, if the time outside the reported rounds is over a tenth of the watch plus two average rounds, the report ends with a warning that says what part they cover. With proposed slabs, it adds the time that the first estimate saves in all those rounds, as a part of the whole watch.
- Workers are numbered from 1, and rows from 0.

### With --neighbors

- A round is a stretch of computing between waits, with at least 1 ms of processor time. Anything shorter is for a message. A stall that's seen, as for a disk, isn't a wait.
- A slab with under 1 ms of work needn't show the rounds. So 0.5, 0.5 and 50 ms of work show none, and are refused as too brief, because the median worker sleeps so often.
- The number of rounds is that of the worker with the most. A stretch is counted when it ends, even if it began before the watch.
- Every figure is the whole watch's total, messages included, divided by that number.
- Waiting is time asleep: the time in which a worker wasn't working, queued or seen stalled, but no less and no more than its samples allow.
- The report names the worker that waits least, and the lowest number in a tie. Then it names, by number, any other that waits at most 2% of a round longer, and has more work or competition.
- The estimate is the longest that any worker would need for its new work, its queueing and the time that it loses off the processor, plus the least waiting. It's longer only if the processors need that.
- If the least waiting is over a tenth of the round, the report warns that the real straggler may be another, whether or not slabs are proposed.
- Proposed slabs always come with the line about what they assume, then any warning about long waits, and then any about small slabs.
- The warning about long waits takes the worker that waits most, and the lowest number in a tie. It's given if that worker's longest waits, one for every five rounds, rounding down, hold over half of its waiting.
- A wait's length is the time that the worker was seen to sleep right through. It goes on after a message, unless messages have taken over a fifth of the worker's processor time, as a very small slab's steps do.
- A refusal gives the first of these reasons that applies:
  1. The rounds are too brief. The busiest worker's work in a round is under five times the average gap between samples, or the median worker sleeps more often than it may without the option. With no rounds, it may sleep as often as in one.
  2. There are no rounds, or fewer than 20.
  3. Some workers were seen asleep, without waking even for a message, for half of the watch or more. Each is named.
- Once any have been counted, the rounds are also too brief if they may be more than were counted, and so many that they'd span under five samples. They may be as many as a worker's sleeps if messages take over half of its processor time, twice its stretches if they take over a fifth, and otherwise just its stretches if it waits for over a quarter of the watch. The lowest of those numbers is used.

### With --block

- Every proposed slab begins at a multiple of the block's rows. The last ends where the grid does, so its last block may be short. The present widths needn't be multiples.
- The work is as even as whole blocks allow if no other split has a lighter heaviest slab, leaving aside slabs of one block and those that keep their share. Where that leaves a choice, earlier slabs get more blocks.
- No slabs are proposed if a share that has to be kept would divide a block, or leave the others less than a block each, however uneven they are.
- A slab that keeps its share, but can't stay where it is, first slides to the nearest start of a block that leaves the others a block each.
- When no slabs are proposed, the report names the block's rows, unless that's 1. `--block 1` gives just the same report as no option.
- It's a wrong command line if the block isn't a whole number of at least 1, if `--widths` is missing, or if the grid has fewer blocks than workers, counting a short one. `--block 1` needs `--widths` too.
