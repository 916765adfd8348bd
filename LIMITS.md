# The rarer limits

README.md has the limits that most users meet. These are the rest, for when a report surprises you.

## Causes and estimates

All of a worker's processor time is put down to its rows, including any that goes into a checkpoint. Causes go by the average round, so workers that are heavy in alternate rounds may get no cause. Neither does a rival that takes under a tenth, even if it's all that the others wait for.

A worker is expected to get the processor as readily as it does now. It may have a rival and never be queued, most easily if it has only a millisecond or two of work. A small slab may grow without limit, so that worker may be given rows that it has no time for. That's what the warning about small slabs is for.

## Workers that share processors

Workers that take turns on a processor may never be queued, so the watcher also reads which processors each may run on. That gives only the least that a round can take, and it misses these:

- It doesn't see processors that change after the watch begins, or a CPU quota that workers share. Two threads of one core count as two processors.
- It leaves out time that's lost because the work doesn't divide evenly. Three equal workers on two processors are allowed one and a half times their work, and may need twice.
- It misses workers whose processors partly overlap, and that are crowded only when several of them, but not all, are taken together.
- It counts an offline processor in a worker's list, except that no group is given more processors than /proc/stat has online.

The slabs that are tried even out the workers, and not the processors. So you may be told to keep yours when narrower slabs for the workers that share would be faster.

## Without --neighbors

### Barriers and messages

Workers may wait at a plain barrier, or by blocking messages. Those may go through a collector, up and down a tree or by doubling, or be an exchange of edges before a barrier.

A wakeup is taken to be for a message if the worker is seen asleep again before it has had 1 ms of processor time. So a message that takes longer counts as computing, and a shorter stretch of real work can count as waiting. A slab with less than 1 ms of work is still measured, but its messages count as its work, and it may seem to finish up to 1 ms early. A second stretch in a step is joined to the first if no worker that was waiting computes for 1 ms in it.

A barrier at which most workers sleep more than eight times can't be told from many brief rounds, and is reported as too brief. Doubling is allowed what it needs.

A round in which no worker sleeps at all is counted as part of the next. That takes a nearly perfect balance.

### Workers that aren't in lockstep

Workers have to start their steps together, to within about an eighth of a round. Those that only wait for their neighbors usually don't, and are reported as not in lockstep. So are short rounds in which a rival holds up the barrier's messages for longer than that. Telling can take a watch of 20 steps, and a shorter one may only say that it found no rounds, or too few. It offers no rebalancing either way.

Two jobs that are named together are refused if two of their workers hardly ever sleep, and so are workers that spin through their waits. But separate jobs can pass for one if their heaviest workers do sleep, as for a coordinator or by taking turns at being last. A single stray process that never sleeps isn't caught either.

### Edges that are exchanged partway through a step

Workers may exchange edges partway through a step, and then compute the rest. But if half of them wake partway, the rounds can't be found, and they're reported as not in lockstep.

A step that looks just like one with two barriers may be reported as two rounds, as when the exchange wakes every worker that's waiting. The workers that are named and the saving are then those of the two rounds, and not of the step. If one of the two is too brief, it's left out.

In trials, four slabs of 40, 60, 80 and 100 ms were put in all 24 orders. With nine tenths of the work before the exchange, 22 reports were right and two were refusals. With half, 18 were refusals, and six had two rounds, with the right widths but too small a saving.

### A worker's own sleeps

A worker that isn't last is taken to be waiting whenever it sleeps, and that time isn't expected to remain once the work is even. So its own long sleep can make the saving too large, even if it's last in some of the rounds. The new slabs may then be slower than the old ones, which is what the warning about sleeps is for.

The last worker's sleeps are its own, and are expected to remain. But one can pass for a wait if it ends within a few samples of any worker's finish, or if nobody else is waiting when it ends. It also can if it ends in the round's last eighth, and another worker finishes in the same sample as this one.

The warning can only count the sleeps that are seen before a finish. Any worker's sleep can pass for the barrier in those same ways, and is then in neither estimate. Take 20, 50 and 40 ms of work, with 25 ms of sleep halfway through the first worker's. Nobody is waiting when that sleep ends, so a step is read as two rounds. About 4% is promised with no warning, and the new slabs are over 20% slower. A sleep at the very start of a step can pass for the barrier too, and may make the rounds be misjudged or refused.

The other way round, a wait at the barrier counts as a sleep if the worker seems to compute after it, as when its messages take 1 ms. So it does if a rival drags it on into the next round.

A sleep at the very end of a worker's step looks just like a slow barrier, and so does a wait for a process that you didn't name. The worker that computes longest is then named as last, and the saving may not be there. Such a sleep can be too short to bring a warning, and still make the new slabs slower. With 20, 50 and 20 ms of work, and 25 ms of sleep at the end of the first worker's step, you're promised 30 ms and get 55.

With only two workers, any sleep of one while the other computes can pass for a barrier, however short it is. That also happens with more than two, if all but one sleep at the same moment. A step is then reported as several rounds, with too small a saving or none.

### Time outside the rounds

Only clear rounds are reported, and one with little processor time, as for output, isn't clear however long it takes. The warning about the rest of the watch can't say what that was, or who held it up. It misses output that takes less than its margin, which is wide in a watch of few rounds, and output that doesn't come during the watch. Now and then the samples join a step's output to its round, which makes the average round longer and the saving smaller.

## With --neighbors

A round is a stretch of computing between waits, so a step with two exchanges may be two. A stretch with under 1 ms of processor time is taken for a message, and a longer message for a stretch. If the only workers that wait have such tiny slabs, long rounds are refused as too brief. So 0.5, 0.5 and 50 ms of work are refused.

A nearly even balance shows too few rounds, since no worker waits in every one. The rounds and each figure then seem longer than they are, so rounds that are a little too brief may be judged, and a watch may need to be longer. Rounds that pass while the watcher is held up aren't counted either, so every figure is too large in proportion.

The estimate goes by averages alone. If one worker has a very heavy step now and then, you may be promised a saving for slabs that are slower. The warning about long waits looks at just one worker, so it misses heavy steps if that worker also waits a lot in the other steps, or if none comes during the watch. It can miss them if they come as often as every fifth step, since even steps show too few rounds. Each wait is measured up to two samples short.

Light workers run ahead in the first steps, and wait less until they're as far ahead as they can get. That takes longer for one that's far from the straggler, or nearly as heavy, and until then it may be named. So begin the watch after that.

A wait for a disk that falls between two samples counts as a sleep, and may add a round. Up to a sample or two at each wait may count as waiting when it was lost to a CPU quota or a hypervisor.
