# Notes

## Open questions about the spec
- **Is "a number of beam slots per satellite" one number?** It's taken to be, so every satellite has the same number of slots.
- **Does demand change over "the busiest hours"?** The spec gives terminals only a position, so every terminal wants a slot for the whole run.
- **What is a minute's "drop count"?** The spec counts a terminal without a slot as dropped, so it's the number of terminals that had no slot at some step in that minute, and not just those that lost one then.
- **Is a terminal that sees no satellite at all dropped?** It has no slot, so it is. The report keeps that cause apart from full satellites, since more slots wouldn't help.

## Rules that must always hold
1. No satellite ever has more terminals than it has slots.
2. A terminal holds at most one slot, and the occupied slots add up to the connected terminals.
3. A handover is one step. Nobody sees the terminal with two slots or with none, or takes its old slot halfway through.
4. A terminal only gets a slot on a satellite that's above the minimum elevation from where it stands.
5. A terminal without a slot is counted as dropped, and it's only dropped when no satellite that it sees has a free slot.
6. The same input gives the same run on any number of cores, so a replay shows what happened in the run that was reported.
