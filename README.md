# parted

Finds the first step and field at which two supposedly identical runs diverged.

Each side gives its state to a recorder at every step. The recorder keeps only fingerprints, within
a fixed budget. The package compares the two recordings, and asks for replays of ever narrower
intervals and parts, until it can show the values that differ. With the default budget, a
million steps take three replays.

## Using it

Add the package with `stet add DIR you/parted`, where DIR is this folder.

```stet
import you/parted { Recorder, Recording, Request, Side }

// Runs one side's simulation, for its first recording and for each replay.
fn run(side: Side, request: Request) -> Recording {
  var recorder = Recorder.new(request), fuel = 5000, distance = 0
  for step in 0..min(1000, request.steps.last + 1) {
    distance += fuel
    fuel -= if side is :right and step == 617 { 2 } else { 1 }
    if not recorder.wants(step) { continue }

    recorder.record(step, :record([
      ("boat", :record([("fuel", :int(fuel)), ("distance", :int(distance))])),
      ("crew", :unordered([:text("Ann"), :text("Bo")])),
      ("host", :ignored(:text(side.name))),
    ]))
  }

  recorder.recording()
}

fn main() {
  request = Request.whole_run()
  outcome = parted.locate(run(:left, request), run(:right, request), run)
  Console.print("{outcome}")
}
```
```text
The runs parted at step 617:
  boat.fuel: 4382 on the left, 4381 on the right
How it spread:
  step 617: boat.fuel
  step 618: boat.distance
```

The demo finds one differently rounded float in a million steps, in about two seconds:

    stet build demo/main.stet -o tmp/demo && tmp/demo

### States
A state is a `Value`. Record every step, in order, and always the whole state.

| Value | How it's compared |
|-|-|
| `:nothing`, `:bool`, `:int`, `:unsigned`, `:text`, `:bytes` | Exactly. Values of different kinds always differ |
| `:float` | By its bits, so 0.0 isn't -0.0. Every NaN is the same |
| `:record(fields)` | By name, in any order. A repeated name is refused |
| `:list(items)` | By position |
| `:unordered(items)` | In any order, counting copies. Lists inside it keep their order |
| `:ignored(value)` | Not at all. Its contents are never put in a recording |

An unordered collection is compared, and sent, as a whole. If its items have ids, make it a record
with the ids as names, and the search can go down to one item's field.

### Outcomes
| `Outcome` | Means |
|-|-|
| `:agreed(steps)` | The fingerprints matched at every step |
| `:ended_early(side, steps)` | They matched until that side's run ended |
| `:diverged(found)` | Some values differ, even if only for one step |

- `found.step` is the first step that differed.
- `found.differences` has each field that differed then: its `place`, and its `left` and `right`
  values. For an unordered field, `unmatched_items()` gives what only one side has.
- `found.spread.waves` says which parts the difference `reached` in which `steps`. It comes from
  fingerprints, and is coarser further from the divergence, as in `boats[16 to 31]` somewhere in
  steps 768 to 831.
- `found.spread.unresolved` lists large parts that went on differing after the replayed steps, so
  that the difference may have spread further inside them. The same goes for any list, record or
  range that a wave names as a whole, though it may not be listed. A larger budget of parts shows
  more.
- `found.spread.agreed_again()` gives the final steps in which the runs agree, if it died out.
- `found.spread.left_out` gives any last steps of a shorter run that the spread doesn't cover. Then
  `agreed_again()` is none, since it can't tell. To cover them, record both runs to the same step.

### On two machines
Requests and recordings have `to_bytes` and `from_bytes`, which detects damage. The package does no
input or output, so carry the bytes however you like. If `locate` doesn't suit, drive a `Search`:

```stet
var search = parted.Search.new(left, right)
while search.next() is :replay(request) {
  reply = ask_other_machine(request.to_bytes())
  search.add(run(:left, request), Recording.from_bytes(reply))
}

if search.next() is :done(outcome) { Console.print("{outcome}") }
```

The same recordings always lead to the same requests, so to resume a search, feed it those again.
A replay may start from any snapshot before `request.steps.first`. If a side doesn't repeat its own
run, `add` fails with `:not_reproduced(side, steps)`, and you can try again.

If one run is shorter, a request's `steps` may go past its end, so that the other side's replay can
be checked. The shorter side can stop where its run did, at `request.compared().last`.

### Budgets
Both sides start from the same request, such as
`Request.whole_run(Budget { checkpoints: 1024, parts: 64 }, first_step: 1)`. The default is 256 of
each, from step 0. A checkpoint has an eight-byte fingerprint for each part, so a default recording
takes at most about half a megabyte. The last replay, of one step, also holds its parts' values.
More checkpoints mean fewer replays, and more parts mean fewer values and a more detailed spread.

## What's proved
Here, two values are *the same* if the table of states says so. `are_same` in src/value.stet states
that without printing or hashing anything. The proofs are about calls that return.

**Recording**
- A recording never has more checkpoints than its budget, and always has one at the last step that's
  compared.
- Recordings of the same steps, with the same checkpoint budget, have checkpoints at the same steps.
- Each step adds the whole state's fingerprint to the recording, however the state is divided into
  parts. That different values get different fingerprints, and that each goes to the right part, is
  only tested.
- States that are the same are recorded with the same fingerprints, given the same parts, whatever
  their unordered fields' order or their ignored contents. Recordings with the same parts and
  fingerprints agree, with no replay. That such states are divided into the same parts is only
  tested.
- The values that a recorder puts in a recording hold no ignored contents. That the names of its
  parts give none away is only tested.
- A step is refused just when it's wanted, and is out of order or has a repeated name. It then
  changes nothing. Finding the repeated names is only tested.

**Searching**
- A divergence always has a difference, and each difference has two values that aren't the same and
  print differently, or a value on just one side. That those are the values that the left and the
  right side had at that place is only tested.
- Each replay compares some of the steps of the request before it, but not all, so a search needs
  only so many. That it asks for no other parts is only tested.
- A replay is refused unless it has the request and the steps that were asked for, and matches the
  fingerprint that its own side had for those steps. Working that fingerprint out is only tested.
- A replay that's refused changes nothing.

## What's only tested
- Runs that differ are never said to agree, even if a side behaves differently in its replays.
- The step, the fields, their values and the spread match a plain model that looks at every field
  of every step, in runs of equal and of unequal length.
- Values that aren't the same never print alike, so the comparison of values misses none.
- No recording in a search has more parts than its budget.
- Requests and recordings survive the trip as bytes, and damaged ones are refused.
- Long runs, large states and large budgets stay within the limits of time and memory in
  test/cost.stet.

## What's checked at run time
`from_bytes` checks a checksum, and that a recording keeps its checkpoint budget and has a
fingerprint for each part. The search fails with `:unconfirmed` if fingerprints differed but no
values do, or if something differs outside the parts whose values were recorded. That can happen if
you start a search from another one's last request.

Fingerprints have 64 bits, and aren't cryptographic. A difference is very unlikely to slip past
them by chance, but someone who wants to hide one can.
