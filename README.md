# parted

A simulation should give the same result on two machines, yet after a million steps it doesn't. This
package finds the first step at which the two runs differed, the fields that differed then, and how
the difference spread.

Each side gives its state to a *recorder* at every step. The recorder divides the state into
*parts*, and keeps a fingerprint of each at a limited number of *checkpoints*, so a longer run
doesn't need a larger recording. The package compares the two recordings, and asks both sides for
*replays* of ever fewer steps and parts, until it can show the values that differ. With the default
budget, a million steps take three replays.

## Running a search
Add the package to your project with `stet add DIR you/parted`, where DIR is this folder. Then write
a function that runs one side and records the steps that a request asks for, and give it to
`parted.locate`. Each side has to be able to repeat its own run.

In this program, the right side burns too much fuel at step 617. Save it as src/main.stet, and
`stet run src/main.stet` prints the report below it.

```stet
import you/parted { Recorder, Recording, Request, Side }

// Runs one side's simulation, for its first recording and for each replay.
fn run(side: Side, request: Request) -> Recording {
  var recorder = Recorder.new(request), fuel = 5000, distance = 0
  for step in 0..min(1000, request.steps.last + 1) {
    distance += fuel
    fuel -= if side is :right and step == 617 { 2 } else { 1 }
    if not recorder.wants(step) { continue }

    recorder.record(step, :record([
      ("boat", :record([("fuel", :int(fuel)), ("distance", :int(distance))])),
      ("crew", :unordered([:text("Ann"), :text("Bo")])),
      ("host", :ignored(:text(side.name))),
    ]))
  }

  recorder.recording()
}

fn main() {
  request = Request.whole_run()
  outcome = parted.locate(run(:left, request), run(:right, request), run)
  Console.print("{outcome}")
}
```
```text
The runs parted at step 617:
  boat.fuel: 4382 on the left, 4381 on the right
How it spread:
  step 617: boat.fuel
  step 618: boat.distance
```

The demo in this folder finds one differently rounded float in a million steps, in about two
seconds:

    stet build demo/main.stet -o tmp/demo && tmp/demo

### States
A state is a `Value`. Record every step, in order, and always the whole state.

| Value | How it's compared |
|-|-|
| `:nothing`, `:bool`, `:int`, `:unsigned`, `:text`, `:bytes` | Exactly. Values of different kinds always differ |
| `:float` | By its bits, so 0.0 isn't -0.0. Every NaN is the same |
| `:record(fields)` | By name, in any order. A repeated name is refused |
| `:list(items)` | By position |
| `:unordered(items)` | In any order, counting copies. Lists inside it keep their order |
| `:ignored(value)` | Not at all. Its contents are never put in a recording |

An unordered collection is compared, and sent, as a whole. The items that only one side has are
listed in the byte order of their whole texts, as in `[10, 9]`, so reordering it never changes the
report. This doesn't pair items by id: the first item on the left may have nothing to do with the
first on the right. If its items have ids, make it a record with the ids as names, and the search
can go down to one item's field.

Marking a value as unordered or ignored on just one side is a difference, since the mark is part of
the state.

### Outcomes
A search ends in an `Outcome`, which you can print as a report, or read in your program.

| `Outcome` | Means |
|-|-|
| `:agreed(steps, patterns)` | The fingerprints matched at every step |
| `:ended_early(side, steps, patterns)` | They matched until that side's run ended |
| `:diverged(found)` | Some values differ, even if only for one step |

- `found.step` is the first step that differed.
- `found.differences` has each field that differed then: its `place`, and its `left` and `right`
  values. For an unordered field, `unmatched_items()` gives what only one side has, in the order in
  which it's printed.
- The differences come in the order of their places, here and in the report. That goes level by
  level: items by position, and then fields in the order of names, whichever side has them. A place
  comes before those inside it.
- `found.spread.waves` says which parts the difference `reached` in which `steps`. It comes from
  fingerprints, and is coarser further from the divergence, as in `boats[16 to 31]` somewhere in
  steps 768 to 831.
- `found.spread.unresolved` lists large parts that went on differing after the replayed steps, so
  that the difference may have spread further inside them. The same goes for any list, record or
  range that a wave names as a whole, though it may not be listed. A larger budget of parts shows
  more.
- `found.spread.agreed_again()` gives the final steps in which the runs agree, if it died out.
- `found.spread.left_out` gives any last steps of a shorter run that the spread doesn't cover. Then
  `agreed_again()` is none, since it can't tell. To cover them, record both runs to the same step.

### Choosing what's compared
To look past a harmless difference, or to ask when one field first differed, give the first request
patterns to `watch` or to `set_aside`. They hold for every replay, and travel in the request's
bytes, so `run` doesn't change. In the example above:

```stet
request = Request.with_patterns(watch: ["boat", "crwe"], set_aside: ["*.fuel"])
```
```text
The runs parted at step 618:
  boat.distance: 2903729 on the left, 2903728 on the right
How it spread:
  step 618: boat.distance
Watched: boat, crwe
Set aside: *.fuel
Never matched: crwe
```

Any place that a report prints is a pattern, and stars and ranges may come at any level.

| Pattern | Matches |
|-|-|
| `boat.fuel`, `units[3]` | A record's field, or a list's item |
| `"a.b"`, `"*"` | A field whose name isn't a plain word. It's quoted as in JSON |
| `units[16 to 31]`, `ids.(a to f)` | A range, with both its ends |
| `units.(1 to 20)` | A range of ids, which has `7` but not `150`. See "The order of names" |
| `*.fuel` | `fuel` in any field |
| `units[*].hp` | `hp` in any item. Only `[*]` matches an unordered collection's items |
| `(state)` | The whole state |

A pattern covers each value that it matches, with everything inside, whenever it appears. Nothing
matches an ignored value or its contents. `with_patterns` fails with `:malformed(pattern)` or
`:backward_range(pattern)`, and a search refuses recordings that were made with different lists.

- **What's set aside** is treated as if both sides had marked it ignored, even if it's watched.
- **With a watch list,** only what it covers is compared. The records and lists around those values
  make no difference by themselves, and a watched value that one side lacks is shown at its own
  place, as missing. An unordered collection is still compared whole, with its items cut down to
  what's watched. An item or collection that holds nothing watched doesn't count.
- If a watch list leaves nothing to compare in all of both runs, the search fails with
  `:nothing_compared`.

The step, the fields, the spread and the check that a replay repeats its run all go by what's
compared. Of the rest, a recording only says which patterns matched something.

`outcome.patterns()` has the lists `watched`, `set_aside` and `never_matched`, and the report ends
with those that aren't empty. The last has each pattern that, taken alone, matched nothing at any
step of either run.

### On two machines
Requests and recordings have `to_bytes` and `from_bytes`, which detects damage, and fails with
`:unknown_format` for another version's bytes. The package does no input or output, so carry the
bytes however you like. If `locate` doesn't suit, drive a `Search`:

```stet
var search = parted.Search.new(left, right)
while search.next() is :replay(request) {
  reply = ask_other_machine(request.to_bytes())
  search.add(run(:left, request), Recording.from_bytes(reply))
}

if search.next() is :done(outcome) { Console.print("{outcome}") }
```

The same recordings always lead to the same requests, so to resume a search, feed it those again.
A replay may start from any snapshot before `request.steps.first`. If a side doesn't repeat its own
run, `add` fails with `:not_reproduced(side, steps)`, and you can try again.

If one run is shorter, a request's `steps` may go past its end, so that the other side's replay can
be checked. The shorter side can stop where its run did, at `request.compared().last`.

### Budgets
Both sides start from the same request, such as
`Request.whole_run(Budget { checkpoints: 1024, parts: 64 }, first_step: 1)`. The default is 256 of
each, from step 0, and `with_patterns` takes a `budget` and a `first_step` too. More checkpoints
mean fewer replays. More parts mean a more detailed spread, and fewer values in the last replay,
which covers one step and holds the values of the parts that differ.

### The order of names
Patterns and the places in a report use one order, so a range that's printed means the same as a
pattern. A name of one or more ASCII digits, and nothing else, is a *number*, however long. Numbers
come first, by value, with ties in byte order. All other names follow, in byte order:

    007, 7, 9, 10, "", "-3", 1f, B, a, u10, u7

Ids such as `u7`, `-3` and `1f` aren't numbers, so `(u1 to u20)` has `u150` but not `u7`.

### Long values
When a difference is printed, alone or in a report, a value whose text has more than 100 characters
is shortened to at most 100, and followed by its whole text's length. A character is a Unicode code
point, and quotes and brackets count. These two buffers have 60,000 bytes, and differ in one:

```text
ram: bytes(00000000000000...00000000000000000000000000000000ab000000000000000000000000000000...000000000) (120,007 characters) on the left, bytes(00000000000000...00000000000000000000000000000000cd000000000000000000000000000000...000000000) (120,007 characters) on the right, first differing at byte 30,000
```

- What's kept is the first 20 characters, the last 10, and those around the first character at which
  the two sides' texts differ. They may differ again in what's left out after that.
- Each stretch that's left out becomes `...`, which counts toward the 100. A cut never splits a
  character, but it may fall inside a number, an escape or a byte's two digits.
- If both values are bytes, and either is shortened, the line ends with the first byte at which they
  differ, counting from 0. If one is the start of the other, that's the shorter one's length. This
  doesn't count toward the 100.
- For an unordered collection, each list of the items that only one side has counts as one value.
- Places and patterns are never shortened, and no difference is dropped.

A difference's `left`, `right` and `unmatched_items()` still have the whole values, and a value that
you print by itself is whole.

## Limits

### What an answer can hide
- With no watch list, the runs agree if everything is ignored or set aside, though nothing was
  compared.
- Texts that differ can look alike in a report, as when one has a no-break space and the other has a
  plain one. U+009B and U+202E are printed as they are, and some terminals act on them.
- Fingerprints have 64 bits, and aren't cryptographic. A difference is very unlikely to slip past
  them by chance, but someone who wants to hide one can.

### The size of a recording
- A checkpoint has an eight-byte fingerprint for each part, so the default budget's fingerprints
  take at most about half a megabyte. The names of the parts come on top of that, and no budget
  limits their length. With 200 names of 5,000 bytes, a recording takes about 1.4 MB, and 1.6 MB if
  it has all 256 checkpoints.
- The last replay also holds its parts' values, however large they are. A field that only one side
  has counts toward the part around it, so it can make that replay send the whole state.

### The cost of patterns
With patterns, the recorder copies what's compared at each step, and tries the patterns one by one.
A few of them make the demo take up to three times as long, and many are slow. On 10,000 units and
200 steps, setting aside 1,000 single places turns 0.3 seconds into 5. Use a star or a range where
one will do.

### Deep states
Each difference holds its whole place, so a search has one limit on depth: **the places of the
differences that are more than 255 levels deep may take 200,000,000 bytes in all, counting 64 bytes
for each level, plus its name's bytes.** Past that, the search fails with
`:too_deep_to_list(step, example)`, which has the step at which the runs parted, and one of the
differences. To see others, watch or set aside a part of the state.

So a chain of records joined by `next` may differ at each of about 2,400 levels, or in 29 fields
that are 100,000 levels down. Whether it's answered or refused, a search of such a chain stays under
1 GB. No state of up to 255 levels is refused.

If the last replay's values are more than 255 levels deep, `to_bytes` fails with `TooDeep`, so
search such a state within one program. There the stack has to hold it: in native code, 100,000
levels work and a million panic, while JavaScript and Wasm may hold only a thousand or two. Printing
a value, or comparing an unordered one, takes time by the square of its depth, which is a second at
10,000 levels and a minute at 100,000.

The parts that differ are counted in the same way, which only matters with a large budget. If they
would take over 50 MB, the search goes on, but the spread names the parts around them, which may be
those at level 255. The last replay then holds those parts' values.

## What's proved
The proofs are about calls that return. They don't say that a search finds a difference, or finds it
at the right step, and they rely on some jobs that are listed under "What's only tested".

Two values are *the same* if the table under "States" says so, as `are_same` in src/value.stet does
for the proofs. A state's *compared values* are those that your patterns leave, or all of them if
you gave none.

**Unordered and ignored fields**
- Changing a state's ignored contents, or reordering one of its unordered collections, gives a state
  that's the same.
- If two sides' compared values are the same, and are divided into the same parts, they get the same
  fingerprints.

**Recording**
- A recording never has more checkpoints than its request's budget, and always has one at the last
  step that's compared.
- Recordings of the same steps, with the same checkpoint budget, have checkpoints at the same steps.
- Each step adds the fingerprint of all the compared values to the recording, however the state is
  divided into parts.
- The values in a recording are taken from what your patterns leave, and hold no ignored contents.
- A step that was asked for is refused if it's out of order, or if a repeated name is found in the
  compared values, and never otherwise. A refused step changes nothing.

**Searching**
- Two recordings of one request that have the same parts and fingerprints agree, with no replay,
  unless both say that the watch list left nothing to compare.
- A divergence always has a difference. Each difference has a value on just one side, or two values
  that aren't the same and whose whole texts differ.
- A search ends, since each replay compares some of the previous request's steps, but not all.
- A replay is refused unless it has the request and the steps that were asked for, and matches the
  fingerprint that was worked out for those steps from its own side's last recording. A refused
  replay changes nothing.

**Patterns**
- Changing a value that's set aside doesn't change the compared values.
- Changing one that isn't watched doesn't either, if the state keeps its shape on the way to the
  watched values.
- Every replay has the first request's patterns, and `outcome.patterns()` has them too.
- A range of names has just those between its ends, in the order under "The order of names". If its
  ends are numbers, it has every number whose value is strictly between theirs, no number outside
  them, and no other name.

**Shortening**
- A text of up to 100 characters is left whole. A longer one is cut to at most 100, which include
  its first 20 and its last 10, and is followed by its length.
- Two long texts that differ still differ once they're shortened side by side, even without their
  lengths.

## What's only tested
**Searching**
- Runs that differ are never said to agree, even if a side behaves differently in its replays.
- The step, the fields, their order, each side's value there and the spread match a plain model that
  looks at every field of every step. The runs are of equal and of unequal length, with patterns and
  without.
- A search takes only a few replays, and each keeps the budget that you chose. Unless the search
  starts from another one's replay, none asks for parts outside the previous request's.
- The fingerprint that a replay has to match is worked out correctly.
- Values that aren't the same never have the same text, so the comparison of values misses none.

**Recording**
- Different values get different fingerprints, and each goes to the right part.
- States that are the same are divided into the same parts, and no recording in a search has more
  parts than its budget.
- The names of a recording's parts give away nothing that isn't compared.
- A repeated name is found at any depth.
- Requests and recordings survive the trip as bytes, and damaged ones are refused.

**Patterns**
- A pattern is read correctly, and matches the names and indexes that it should. Patterns and
  reports both go by the proved rule for ranges.
- The patterns leave out nothing more than they should, and a change of shape in what isn't watched
  makes no difference.
- A search notices which patterns never matched, and when a watch list left nothing to compare.

**Reports**
- A report lists the patterns, and the unordered items that only one side has. Reordering a
  collection never changes it.
- A printed difference shortens both its values as proved above, and what it keeps is the text's
  own, in order. It names the first byte at which two shortened buffers differ.

**Limits**
- Long runs, large states and large budgets stay within the limits of time and memory in
  test/cost.stet, and deep chains within those in test/deep_chains.stet.
- A search is refused for its depth just when the rule under "Deep states" says so.

## What's checked at run time
`from_bytes` checks a checksum, that each pattern is well formed, and that a recording keeps its
checkpoint budget and has a fingerprint for each part. The search fails with `:unconfirmed` if
fingerprints differed but no values do, or if something differs outside the parts whose values were
recorded. That can happen if you start a search from another one's last request.
