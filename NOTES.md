# Notes

## Open questions about the spec
None.

## Rules that must always hold
1. No satellite ever has more terminals than it has slots.
2. A terminal holds at most one slot, and the occupied slots add up to the connected terminals.
3. A handover is one step. Nobody sees the terminal with two slots or with none, or takes its old slot halfway through.
4. A terminal only gets a slot on a satellite that's above the minimum elevation from where it stands.
5. An active terminal without a slot is counted as dropped, and it's only dropped when no satellite that it sees has a free slot. It never gives up its slot while waiting for the step's other handovers could get it another, unless those are waiting for its own slot.
6. The same input gives the same run on any number of cores, so a replay shows what happened in the run that was reported. However crowded a step is, no shortcut for speed may change the order of turns that's given below.
7. At every step a terminal is idle, connected or dropped. An idle one holds no slot, keeps none from others, and is never counted as dropped. Windows that cover the whole day give the same output as no `--demand`.
8. With `--min-stay`, a terminal that takes its turn while a lasting satellite has a free slot gets a slot on a lasting satellite.
9. A report has the warning exactly if no step of its run had as many active terminals as the day's peak.

## Other rules

### Steps and satellites
- A run starts with no terminal connected. Steps are at 0, one step, two steps and so on, before the duration ends. No step is refused for being long.
- A satellite is rising if it will be higher a second later.
- A terminal keeps its satellite until the first step at which that's no longer above the minimum elevation. Nobody is moved sooner to make room or to spread the load.
- With `--min-stay`, a satellite is lasting even if it sets and rises again before that time is up. A terminal doesn't wait for a lasting one's slot to come free later in the step: it takes a short-lived one, and keeps it until it sets.

### The order of turns in a step
- Terminals that go idle release their slots first, even if their satellite has just set. That's neither a handover nor a drop, and it ends any outage and loses the terminal's place in the queue. A window or a gap that falls between two steps has no effect.
- Handovers come next, in the file's order, round after round. A handover needs its new slot to be free first, so terminals can't swap.
- A terminal that sees no satellite gives up its slot at its first turn. Any other holds on until a round moves nobody. One terminal waits for another if that has yet to leave a satellite that it sees. Those that wait for nobody then give up, and so does the first in the file of any that wait only for each other, and the rounds go on.
- Active terminals without a slot try last, at every step, the longest dropped first, and then in the file's order. One that has just given up or become active queues as if it had been dropped at this step.

### Counting
- Losing a slot is a drop, and so is getting none on becoming active, at the start or later. Connecting then, or after a drop, isn't a handover. A terminal that gives up and connects again in the same step has a drop that lasts 00:00:00.
- An outage is one drop however long it lasts. Its time is split between "none in view", while the terminal sees no satellite, and "no free slot". So a terminal can count under both in the summary.
- A minute or an hour counts each terminal that was dropped at some step in it, once, even if the outage began earlier.
- For availability, each step counts for its length, as it stands once it's settled. So a drop that lasts 00:00:00 loses no time.

### The report and the replay
- The report lists each hour in which a step begins, and a step belongs wholly to that hour.
- Worst minutes are ranked by dropped terminals, whatever the cause, the earlier first in a tie. A minute with no drop, or with no step in it, isn't listed.
- Satellites are listed in the file's order, and dropped terminals by how long they found no free slot, longest first.
- A replay says `idle, released SATELLITE` when the terminal goes idle with a slot, and `idle` when it starts idle or goes idle without one. On becoming active it's `connected` or `dropped`, and never `still dropped`.

### Input and speed
- Names are compared byte for byte, once their direction marks are removed and, in a file, the spaces and tabs around them. A mark in any other cell, or outside a cell's quotes, is a character like any other.
- The report shows any other control character in a name as U+FFFD, so such a name can't be copied from it into `--replay`.
- In a demand file, `until` may be 24:00:00 as well as 24:00. From 00:00 until 24:00 is the whole day.
- Under the same constellation, twice the terminals and slots take about twice as long, however crowded the run is and however its terminals are sorted.
