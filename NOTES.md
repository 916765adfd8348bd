# Notes

## Open questions about the spec

- **What is a worker's "share"?** It's taken to be its number of rows. A slab that keeps its share may still slide along the grid, so that rows can pass from one side of it to the other.
- **Does a cost belong to the rows or to the worker?** To the rows. A slab's processor time is spread evenly over its rows, and a row takes its cost along when a boundary moves. On a machine with fast and slow cores, that mistakes a slow core for costly rows.

## Rules that must always hold

1. The proposed slabs are whole numbers of rows, each at least one, and cover my grid exactly.
2. A worker that's slowed only by competition keeps its share.
3. When my rounds are too brief to distinguish, I'm offered no rebalancing.
4. I'm never told to change to a split that's expected to be no faster.
5. The worker that's named as last is the one the others wait for, and competition isn't mistaken for work.
6. Watching never changes my simulation: the watcher only reads /proc.
