# Reviews

## 2027-01-08, at 4a71c40
One bug, on an unusual state. No search gave a wrong answer.

### Bug: a deep state that differs at every level runs out of memory
- **Input:** two runs of steps 0 to 3, with `whole_run()` and `locate` in one program. The state is
  a linked list of 20,000 nodes, each `{value, next}`, that ends in `:nothing`. Every `value` is 0,
  except on the right from step 2, where every one is 1.
- **Right answer:** the runs parted at step 2, with 20,000 differences. README.md says that depth
  has just two limits, and that within one program "100,000 levels work".
- **What it did:** with 8 GB allowed, and nothing printed, `locate` stopped with "the work ran out
  of memory". So it did at 100,000 nodes. Shorter lists get the right count of differences, but
  2,000 nodes take 0.3 GB, 5,000 take 1.6 GB and 10,000 take 6.3 GB. If only the last node differs,
  100,000 take 130 MB.

### For the owner to decide
Each of these was tried. README.md or NOTES.md names or allows all but the last two.
- **The runs can be said to agree when nothing was compared.** It happens if the whole state is
  ignored, or if what's watched first appears after the shorter run has ended. The report then reads
  like any other agreement. With every field set aside it does too, apart from its `Set aside` line.
- **A deep state can't be searched on two machines.** A chain of 500 records works, but with 600 the
  last replay's `to_bytes` fails with `TooDeep`, after all the other replays have been paid for.
  Within one program, a million levels panic.
- **Many patterns are slow.** With 10,000 units and 200 steps, a search takes 0.25 s. Setting aside
  1,000 single places makes that 6 s, and 10,000 make it 78 s. Pasting in the places from a long
  report would do this.
- **The spread says little about what's created after the first step.** With `units` empty at step
  0, and five units that go wrong 20,000 steps apart, it names the first, and then only says "Later
  it may have spread further inside units".
- **A field that only one side has can make the last replay send the whole state.** One extra
  top-level integer beside a 50 MB buffer that's the same on both sides made each side send 50 MB.
- **Differences aren't always in the state's order.** When all of a list of a million differ, the
  report begins at `[917504]`, which a reader could take for the first item that differs.
- **Long field names aren't in the budget.** With 200 names of 5,000 bytes, a default recording took
  1.4 MB, where README.md says "at most about half a megabyte".

### What was tried, and held
- 100,000 random searches against a separate model in Python, with every request and recording sent
  as bytes. It checked the step, the places, both values, each printed and shortened line, the
  unmatched items, the spread, the patterns that never matched and the checkpoint budget.
- Those had states that change shape, differences that heal and return, unequal lengths, stars and
  ranges in both lists, budgets from 2 checkpoints and 1 part, and steps up to 2^56 - 1. Names
  included `to`, `*`, `(state)`, quotes, NUL and the empty one, and floats included -0.0 and NaNs
  with different bits.
- A million steps, with equal and unequal lengths, a million differences at once, a million copies
  of two unordered items, a 60 MB replay, and 254 to 256 levels as bytes.
- A recording with each bit flipped, cut at each byte, doubled, or read as a request. All were
  refused.
- README.md's first two examples, in a new project that added the package.

## 2027-01-08, a second review, at e115678
No new bug. The code hasn't changed since the review above, so its bug is still open. This one looked
where that didn't, from a new project that added the package.

### For the owner to decide
Each of these was tried, and README.md, NOTES.md or the ticket allows it.
- **An unordered field's order can hide what differs in the printed line.** Two units are each
  `{id, name, speed, team}`, with a name of 80 letters, and `speed` is 3 on the left and 4 on the
  right. If both sides give them in the same order, the line shows the speeds. If the right reverses
  them, it shows no `speed`, and its halves differ only in `id: 1` and `id: 2`, though both sides
  have both ids.
- **A range of numeric ids silently means other ids.** README.md suggests ids as names, and names are
  in byte order. With ids 0 to 199, watching `(1 to 20)` says that the runs agree when 7 differs.
  Setting it aside does when 150 differs.
- **"100,000 levels work" is only true of native code.** With `stet run --wasm`, a chain of 1,000
  records works, and one of 2,000 panics on its depth. With `--js`, 2,000 work and 5,000 panic.
  README.md does say that the stack is the limit. Release builds for those two weren't tried.
- **A run that ends early can lose half of its spread.** With runs of 16,000 and a million steps that
  part at step 500, the spread leaves out steps 8,192 to 15,999, and so misses a second field that
  goes wrong at 9,001. The report names those steps.
- **Texts that differ can look alike in a report.** A no-break space, a combining accent, U+FEFF and
  DEL are printed as they are. So are U+009B and U+202E, which some terminals act on.
- **A shortened buffer doesn't say where it differs.** Of 60,000 zero bytes, changing byte 1,234 or
  byte 51,234 to 1 gives the very same report.
- **Hiding a difference on purpose takes ten lines of arithmetic, and no search.** That matters if
  one side may cheat. The state is a list of 10,000 integers, 100 and then zeros, in steps 0 to 9.
  At step 5 the right's begins with 999 and -3699812523998142595, and the runs are said to agree.

### What was tried, and held
- 2,000 random searches as native code, JavaScript and Wasm. All three gave the same reports, and
  the same hashes of the replay requests' and recordings' bytes. They had NaNs, 64-bit integers,
  names that UTF-8 and UTF-16 order differently, patterns and unequal lengths. Each search was
  resumed from its saved bytes after every replay. No other processor was tried.
- Every Unicode character as a field's name, with its printed place then sent as a pattern to set
  aside. About 400,000 pairs of neighboring floats, at every finite exponent, were all told apart.
- 385,792 requests and recordings with one byte set to each value, and the checksum mended. About
  158,000 were read and used in a search, and none caused a panic.
- Replays given with their sides swapped, or given twice, were refused, and the search went on.
- Budgets of 2^56, a state whose 100,000 ids shift at each step, a growing log, a 300 by 300 grid,
  100,000 nested unordered collections with many ties, and 500 differing texts of 200 KB. With a
  budget of 500,000 parts, time and memory grew in step with the state, from 25,000 to 200,000 items.
- Searches inside a user's own `stet test`, and 100,000 levels in a native development build.
