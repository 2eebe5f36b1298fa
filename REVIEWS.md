# Reviews

## 2027-01-08, at 4a71c40
One bug, on an unusual state. No search gave a wrong answer.

### Bug: a deep state that differs at every level runs out of memory
- **Input:** two runs of steps 0 to 3, with `whole_run()` and `locate` in one program. The state is
  a linked list of 20,000 nodes, each `{value, next}`, that ends in `:nothing`. Every `value` is 0,
  except on the right from step 2, where every one is 1.
- **Right answer:** the runs parted at step 2, with 20,000 differences. README.md says that depth
  has just two limits, and that within one program "100,000 levels work".
- **What it did:** with 8 GB allowed, and nothing printed, `locate` stopped with "the work ran out
  of memory". So it did at 100,000 nodes. Shorter lists get the right count of differences, but
  2,000 nodes take 0.3 GB, 5,000 take 1.6 GB and 10,000 take 6.3 GB. If only the last node differs,
  100,000 take 130 MB.

### For the owner to decide
Each of these was tried. README.md or NOTES.md names or allows all but the last two.
- **The runs can be said to agree when nothing was compared.** It happens if the whole state is
  ignored, or if what's watched first appears after the shorter run has ended. The report then reads
  like any other agreement. With every field set aside it does too, apart from its `Set aside` line.
- **A deep state can't be searched on two machines.** A chain of 500 records works, but with 600 the
  last replay's `to_bytes` fails with `TooDeep`, after all the other replays have been paid for.
  Within one program, a million levels panic.
- **Many patterns are slow.** With 10,000 units and 200 steps, a search takes 0.25 s. Setting aside
  1,000 single places makes that 6 s, and 10,000 make it 78 s. Pasting in the places from a long
  report would do this.
- **The spread says little about what's created after the first step.** With `units` empty at step
  0, and five units that go wrong 20,000 steps apart, it names the first, and then only says "Later
  it may have spread further inside units".
- **A field that only one side has can make the last replay send the whole state.** One extra
  top-level integer beside a 50 MB buffer that's the same on both sides made each side send 50 MB.
- **Differences aren't always in the state's order.** When all of a list of a million differ, the
  report begins at `[917504]`, which a reader could take for the first item that differs.
- **Long field names aren't in the budget.** With 200 names of 5,000 bytes, a default recording took
  1.4 MB, where README.md says "at most about half a megabyte".

### What was tried, and held
- 100,000 random searches against a separate model in Python, with every request and recording sent
  as bytes. It checked the step, the places, both values, each printed and shortened line, the
  unmatched items, the spread, the patterns that never matched and the checkpoint budget.
- Those had states that change shape, differences that heal and return, unequal lengths, stars and
  ranges in both lists, budgets from 2 checkpoints and 1 part, and steps up to 2^56 - 1. Names
  included `to`, `*`, `(state)`, quotes, NUL and the empty one, and floats included -0.0 and NaNs
  with different bits.
- A million steps, with equal and unequal lengths, a million differences at once, a million copies
  of two unordered items, a 60 MB replay, and 254 to 256 levels as bytes.
- A recording with each bit flipped, cut at each byte, doubled, or read as a request. All were
  refused.
- README.md's first two examples, in a new project that added the package.
