# Notes

## Open questions about the spec

- **What is a worker's "share"?** It's taken to be its number of rows. A slab that keeps its share may still slide along the grid, so that rows can pass from one side of it to the other.
- **Does a cost belong to the rows or to the worker?** To the rows. A slab's processor time is spread evenly over its rows, and a row takes its cost along when a boundary moves. On a machine with fast and slow cores, that mistakes a slow core for costly rows.
- **What if the workers compete with each other?** That's competition too. With more workers than processors, most keep their shares, and little is proposed.

## Rules that must always hold

1. The proposed slabs are whole numbers of rows, each at least one, and cover my grid exactly.
2. A worker that's slowed only by competition keeps its share.
3. When my rounds are too brief to distinguish, I'm offered no rebalancing.
4. I'm never told to change to a split that's expected to be no faster.
5. The worker that's named as last is the one the others wait for, and competition isn't mistaken for work.
6. Watching never changes my simulation: the watcher only reads /proc.

## Other rules

- A round is too brief if its length, or its busiest worker's work, is under five times the longest gap between samples in which someone slept or woke.
- A round in which half of the workers wake partway through isn't counted as clear.
- Only clear rounds are reported. There have to be five, and they have to hold two thirds of the work in all the rounds that were found.
- The rounds are also too brief if the median worker sleeps more than eight times for each clear round.
- When the rounds can't be judged, the report says why, and lists each worker's totals for the whole watch.
- A worker has competition if it's queued for more than a tenth as long as it works, and for more than 0.5 ms a round.
- A worker has more work if it's over 2% above the average, or over 10% if it has competition. One with both may have its slab changed, by its work alone.
- Time that's lost to a disk, a stop signal, a CPU quota or a hypervisor isn't competition, and is expected to stay as it is.
- Workers that finish between the same two samples are last together. If that's all of them, nobody is last.
- The report names the worker that's most often last, and any other that's last in a quarter of the rounds and has more work or competition.
- A split is proposed only if it's expected to save at least 2%.
- Workers are numbered from 1, and rows from 0.
