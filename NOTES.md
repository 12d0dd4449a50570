# Notes

## Open questions about the spec
None.

## Rules that must always hold
1. No satellite ever has more terminals than it has slots.
2. A terminal holds at most one slot, and the occupied slots add up to the connected terminals.
3. A handover is one step. Nobody sees the terminal with two slots or with none, or takes its old slot halfway through.
4. A terminal only gets a slot on a satellite that's above the minimum elevation from where it stands.
5. An active terminal without a slot is counted as dropped, and it's only dropped when no satellite that it sees has a free slot. It never gives up its slot while waiting for the step's other handovers could get it another, unless those are waiting for its own slot.
6. The same input gives the same run on any number of cores, so a replay shows what happened in the run that was reported.
7. At every step a terminal is idle, connected or dropped. An idle one holds no slot, keeps none from others, and is never counted as dropped.
8. Windows that cover the whole day give the same output as no `--demand`.
9. With `--min-stay`, a terminal that takes its turn while a lasting satellite has a free slot gets a slot on a lasting satellite.
10. Without `--min-stay`, nothing about how long a satellite will stay in view changes a report or a replay, beyond whether it's rising.
11. A report has the warning exactly if no step of its run had as many active terminals as the day's peak.
12. However crowded a step is, terminals take their turns and give up in the order given below. No shortcut for speed may change it.

## Other rules
- A run starts with no terminal connected. Steps are at 0, one step, two steps and so on, before the duration ends. Both are whole seconds, and no step is refused for being long.
- Every satellite has the same number of slots.
- A terminal is active at a step if that step's time is in one of its windows, or if it has none. Otherwise it's idle. A window or a gap that falls between two steps has no effect.
- Terminals that go idle release their slots first in the step, even if their satellite has just set. That's neither a handover nor a drop.
- Nothing is seen between steps. A terminal keeps its satellite until the first step at which that's no longer above the minimum elevation, and exactly at the minimum isn't above it.
- A terminal prefers a rising satellite to a setting one, then the higher one, to the nearest millionth of a degree, then the earlier in the file. It takes the best one that has a free slot. A satellite is rising if it will be higher a second later.
- With `--min-stay`, lasting satellites come before short-lived ones, and each kind is in the order above. A satellite in view is lasting if it's also above the minimum elevation exactly that long after the step, even if it sets and rises again in between.
- A terminal takes a short-lived satellite if no lasting one has a free slot at its turn, since rule 5 doesn't let it be dropped. It doesn't wait for a lasting one's slot to come free later in the step, and it keeps the short-lived one until that sets.
- Nobody is moved off a visible satellite to make room or to spread the load. So "ran out" means that a terminal found no free slot under these rules, though a central planner might have fitted it in.
- Handovers come before new connections, and go in the file's order, round after round. A terminal that can't move holds on to its slot while it's waiting for another, which means one that has yet to leave a satellite that it sees. When a round moves nobody, those that wait for nobody give up, and the rounds go on. One that sees no satellite gives up at its first turn.
- Dropped terminals try again at every step, the longest dropped first, and then in the file's order. One that becomes active queues with them, as if it had been dropped at this step. Going idle ends an outage, and loses its place in the queue.
- A handover needs its new slot to be free first, so terminals can't swap. If two or more terminals wait only for each other, the first in the file is dropped and the rounds go on. It may connect again in the same step. That counts as a drop that lasts 00:00:00, and not as a handover.
- Getting no slot on becoming active, at the start or later, is a new drop. Connecting then, or after a drop, isn't a handover.
- An active terminal that sees no satellite is dropped, with "none in view". Only "no free slot" makes capacity "run out", even for a drop that lasts 00:00:00.
- An outage is one drop however long it lasts, and its time is split between the two causes. So a terminal can count under both in the summary.
- A minute or an hour counts each terminal that was dropped at some step in it, once, even if the outage began earlier.
- Availability is the time that terminals were connected, as a share of the time that they were active. Each step counts for its length, as it stands once it's settled, so a drop that lasts 00:00:00 loses no time. It's rounded down to two decimals, and is `-` if nobody was active.
- The report lists each hour in which a step begins, and a step belongs wholly to that hour. `peak active` is the most terminals that were active at one step.
- Worst minutes are ranked by dropped terminals, whatever the cause, the earlier first in a tie. A minute with no drop, or with no step in it, isn't listed.
- Satellites are listed in the file's order, and dropped terminals by how long they found no free slot, longest first.
- A replay says `idle, released SATELLITE` when the terminal goes idle with a slot, and `idle` when it starts idle or goes idle without one. On becoming active it's `connected` or `dropped`, and never `still dropped`.
- Names are compared byte for byte, once their direction marks are removed and, in a file, the spaces and tabs around them. A mark in any other cell, or outside a cell's quotes, is a character like any other.
- The report shows any other control character in a name as U+FFFD, so such a name can't be copied from it into `--replay`.
- In a demand file, `until` may be 24:00:00 as well as 24:00. From 00:00 until 24:00 is the whole day, and from 00:00 until 00:00 is refused.
- Under the same constellation, twice the terminals and slots take about twice as long, however crowded the run is and however its terminals are sorted.
- A file with no rows is refused, so that an empty export can't pass as a run without drops.
