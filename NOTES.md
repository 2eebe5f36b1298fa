# Notes

## Open questions
None.

## Rules that must always hold
1. A recording never has more checkpoints than its budget, and runs of equal length, with the same
   budget, keep the same checkpoints.
2. The order of an unordered field never causes a difference, or changes the report.
3. The contents of what I ignore, set aside or don't watch never cause a difference, and are never
   put in a recording.
4. I'm never told that my runs diverged without being shown values that really differ, and each is
   the one that its side had at that place. The error for too many deep differences carries one too.
5. I'm given the first step at which anything compared differed, with every such field, in the order
   of their places. If those places pass README.md's limit on depth, I'm given the step in an error,
   which never happens to a state of up to 255 levels.
6. Each replay that I'm asked for is narrower than the last, so the search ends.
7. A replay that doesn't repeat what's compared of its side's run is refused.
8. I'm never told that a difference died out if it came back while both runs went on.
9. I'm never told that my runs agree without being told which patterns limited the comparison.
10. No value in a printed difference takes more than 100 characters. Only the text is shortened: a
    search compares whole values, and gives them to my program whole.
11. A range whose ends are numbers covers just the numbers between them, and a range that a report
    prints means the same when I use it as a pattern.
12. An older request or recording may be refused as another version's, but is never misread.
13. A search of a chain of up to 100,000 small nested records stays under 1 GB, however many of them
    differ.

## Other rules
- A budget has at least two checkpoints and one part.
- Older checkpoints stay evenly spaced, and their spacing doubles when they no longer fit. A quarter
  of the budget, up to 256 checkpoints, keeps every one of the latest steps.
- A field that just one side ignores counts as missing there.
- A recording with no steps is refused, so that two unused recorders can't seem to agree.
- An ignored item still takes up its position in a list.
- A recording's parts come from the state at its first step. A field that appears later counts
  toward the part around it, which is what the spread then names. With a watch list, a list or
  record appears once it holds something watched, so that part may be `(state)`.
- When a replay goes past the shorter run's end, it stops at the longer one's next checkpoint.
- The spread ends at `compared_until`, the last step at which both sides had a checkpoint. The
  printed report names any steps that both runs have after that.
- Two lists of patterns are the same only if they're spelled and ordered alike.
- A pattern has no spaces but those around `to` and inside quotes. A name needs quotes unless it's
  all ASCII letters, digits and `_`. `(state)` stands alone. An index that no list could have is
  malformed.
- The tie between two spellings of a number holds at a range's ends too. `(7 to 9)` leaves out `007`
  but has `009`, and `(7 to 007)` is backward.
- With a watch list, a side is shown as missing wherever it has nothing to compare. If one has an
  unordered collection where the other has a list around watched values, both are shown there, cut
  down, and each of the list's watched values is also shown at its own place.
- A search that starts from a replay's request knows only those steps, so what never matched, and
  whether there was anything to compare, go by them.
- A watched value that only appears after the shorter run has ended counts as something to compare.
  Its pattern isn't listed as never matched, and the runs agree until one ends.
- A shortened value keeps the first character at which its text differs from the other side's, so
  that rule 4 holds of the printed line too. At least 32 characters before that one and 31 after it
  are kept, where the text has them. `...` never stands for fewer than four characters.
