# Notes

## Open questions
- **How are older checkpoints thinned?** SPEC.md doesn't say. A divergence is as likely to be early
  as late, so the older ones stay evenly spaced, and their spacing doubles when they no longer fit.
  A quarter of the budget, up to 256 checkpoints, keeps every one of the latest steps.
- **Does a difference count if it heals before the next checkpoint?** It does here. So a recorder
  has to be given every step, and not only those that become checkpoints.
- **What if only one side marks a field?** The mark is part of the state, so that's a difference.
  An ignored field counts as missing, and an unordered collection isn't the same as a list.
- **How deeply may a state nest?** If the last replay's values are more than 255 levels deep,
  `to_bytes` fails with `TooDeep`. That's the limit of Stet's binary format, and lifting it would
  take an encoding of our own. Within one program, the stack is the limit: 100,000 levels work, and
  a million panic. Printing a value, or comparing an unordered one, takes time by the square of its
  depth, which is a second at 10,000 levels and a minute at 100,000.

## Rules that must always hold
1. A recording never has more checkpoints than its budget.
2. Runs of equal length, with the same budget, keep the same checkpoints.
3. The order of an unordered field never causes a difference.
4. The contents of an ignored field never cause a difference.
5. I'm never told that my runs diverged without being shown values that really differ, and each is
   the one that its side had at that place.
6. The step that I'm given is the first at which the runs differed, with every field that did.
7. Each replay that I'm asked for is narrower than the last, so the search ends.
8. The contents of an ignored field are never put in a recording.
9. A replay that doesn't repeat its side's run is refused.
10. I'm never told that a difference died out if it came back while both runs went on.

## Other rules
- A budget has at least two checkpoints and one part.
- A recording with no steps is refused, so that two unused recorders can't seem to agree.
- An ignored item still takes up its position in a list.
- A recording's parts come from the state at its first step. A field that appears later counts
  toward the part around it, which is what the spread then names.
- Runs of unequal length may need a replay of the shorter one's last steps. The longer side has to
  go on to its own next checkpoint, and repeat its run that far.
- The spread ends at `compared_until`, the last step at which both sides had a checkpoint. The
  printed report names any steps that both runs have after that.
