# Notes

## Open questions about the spec
- **Is "a number of beam slots per satellite" one number?** It's taken to be, so every satellite has the same number of slots.
- **Does demand change over "the busiest hours"?** The spec gives terminals only a position, so every terminal wants a slot for the whole run.
- **What is a minute's "drop count"?** The spec counts a terminal without a slot as dropped, so it's the number of terminals that had no slot at some step in that minute, and not just those that lost one then.
- **Is a terminal that sees no satellite at all dropped?** It has no slot, so it is. The report keeps that cause apart from full satellites, since more slots wouldn't help. So capacity can have "held" with every terminal dropped, and a minute with poor coverage can rank as worse than one with full satellites. The alternative is to rank minutes by "no free slot", and to put poor coverage in the verdict.
- **Should the load be spread over the satellites?** Each terminal takes the best satellite that has room and stays there, and the answer depends heavily on that. README.md's example needs about 98 slots to hold, where a central planner who could move any terminal at any step would need 50.
- **May terminals swap slots in one step?** It's taken that they may not, since the spec makes each handover a step of its own. So one of them is dropped, perhaps for 00:00:00, and that alone makes capacity "run out".
- **Should a long step be refused?** Any step is accepted, and the report doesn't show it, though a long one misses the peaks. README.md's example holds with about 98 slots at `--step 10s`, but with 78 at `--step 10m`.
- **Are names that look alike the same name?** They're compared byte for byte. The report leaves out invisible direction marks, so a name that has one can't be copied from it into `--replay`.

## Rules that must always hold
1. No satellite ever has more terminals than it has slots.
2. A terminal holds at most one slot, and the occupied slots add up to the connected terminals.
3. A handover is one step. Nobody sees the terminal with two slots or with none, or takes its old slot halfway through.
4. A terminal only gets a slot on a satellite that's above the minimum elevation from where it stands.
5. A terminal without a slot is counted as dropped, and it's only dropped when no satellite that it sees has a free slot. It never gives up its slot while waiting for the step's other handovers could get it another, unless those are waiting for its own slot.
6. The same input gives the same run on any number of cores, so a replay shows what happened in the run that was reported.

## Other rules
- A run starts with no terminal connected. Steps are at 0, one step, two steps and so on, before the duration ends. Both are whole seconds.
- Nothing is seen between steps. A terminal keeps its satellite until the first step at which that's no longer above the minimum elevation, and exactly at the minimum isn't above it.
- A terminal prefers a rising satellite to a setting one, then the higher one, then the earlier in the file. It takes the best one that has a free slot. A satellite is rising if it will be higher a second later.
- Nobody is moved off a visible satellite to make room. So "ran out" means that a terminal found no free slot under these rules, though a central planner might have fitted it in.
- Handovers come before new connections, and go in the file's order, round after round. A terminal that can't move holds on to its slot while it's waiting for another, which means one that has yet to leave a satellite that it sees. When a round moves nobody, those that wait for nobody give up, and the rounds go on. One that sees no satellite gives up at its first turn.
- Dropped terminals try again at every step, the longest dropped first, and then in the file's order.
- A handover needs its new slot to be free first. If two or more terminals wait only for each other, the first in the file is dropped and the rounds go on. It may connect again in the same step. That counts as a drop that lasts 00:00:00, and not as a handover.
- Getting no slot at the start is a drop. Connecting at the start or after a drop isn't a handover.
- An outage is one drop however long it lasts, and its time is split between the two causes. So a terminal can count under both in the summary.
- Worst minutes are ranked by dropped terminals, the earlier first in a tie. A minute with no drop, or with no step in it, isn't listed.
- Satellites are listed in the file's order, and dropped terminals by how long they found no free slot, longest first.
- A file with no rows is refused, so that an empty export can't pass as a run without drops.
