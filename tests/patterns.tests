// Whole searches whose requests have patterns, as a user makes them.

import parted { Budget, Outcome, Patterns, Request, Search, Side, Value }
import /src/testing/searches { lines_of, parted_at, record_list, search_lists, search_with }

fn run(side: Side, state_at: fn(Side, Int) -> Value) -> List<Value> {
  List.filled_by(100, step => state_at(side, step))
}

fn search(first: Request, state_at: fn(Side, Int) -> Value) -> Outcome {
  search_lists(first, run(:left, state_at), run(:right, state_at))
}

// This is 0, until it becomes 1 on the right alone.
fn drift(side: Side, step: Int, start: Int) -> Int { Int(side is :right and step >= start) }

fn game_with(side: Side, step: Int, clock: Int, damage: Int) -> Value {
  units = List.filled_by(3, at => Value.record([
    ("hp", :int(9 - Int(at == 2) * damage * drift(side, step, 40))),
    ("glow", :int(Int(at == 1) * drift(side, step, 20))),
  ]))

  :record([
    ("clock", :int(clock)),
    ("units", :list(units)),
    ("score", :int(5 * drift(side, step, 70))),
    ("host", :ignored(:record([("key", :text("secret {side.name}"))]))),
  ])
}

fn game(side: Side, step: Int) -> Value { game_with(side, step, step + 1000 * Int(side), 1) }

test "what's set aside causes no difference" {
  request = Request.with_patterns(set_aside: ["clock", "units[*].glow"])
  expect "{search(request, game)}" == """
    The runs parted at step 40:
      units[2].hp: 9 on the left, 8 on the right
    How it spread:
      step 40: units[2].hp
      step 70: score
    Set aside: clock, units[*].glow
    """
}

// Each replay has a clock of its own, and the right side takes this much damage in it.
fn search_restless_game(first: Request, damage: Int) -> Outcome {
  var clock = 5000
  search_with(first, (side, request) => {
    if request == first { return record_list(request, run(side, game)) }

    clock += 1
    record_list(request, List.filled_by(100, step => game_with(side, step, clock, damage)))
  })
}

test "a replay has to repeat what's compared, and nothing else" {
  request = Request.with_patterns(set_aside: ["clock", "units[*].glow"])
  expect search_restless_game(request, 1) == search(request, game)
  expect search_restless_game(request, 2) fails :not_reproduced(:right, _)
}

test "runs that agree say what was set aside, whatever their lengths" {
  request = Request.with_patterns(
    set_aside: ["units", `"clock"`, "score", "units"],
    budget: Budget { checkpoints: 4 },
  )
  line = `Set aside: units, "clock", score, units`
  expect "{search(request, game)}" == "The runs agree in steps 0 to 99.\n{line}"
  expect "{search_lists(request, run(:left, game), run(:right, game)[..45])}"
    == "The runs agree in steps 0 to 44, and then the right one ends.\n{line}"
  expect search(Request.with_patterns(set_aside: ["(state)"]), game) is :agreed(_, patterns)
    and patterns == Patterns { set_aside: ["(state)"] }
}

test "runs that agree say what was watched, and what never matched" {
  request = Request.with_patterns(watch: ["units[0 to 1]", "scoer"], set_aside: ["units[*].glow"])
  expect "{search(request, game)}" == """
    The runs agree in steps 0 to 99.
    Watched: units[0 to 1], scoer
    Set aside: units[*].glow
    Never matched: scoer
    """
}

test "nothing matches what's inside an ignored value" {
  expect "{search(Request.with_patterns(watch: ["host.key", "score"]), game)}" == """
    The runs parted at step 70:
      score: 0 on the left, 5 on the right
    How it spread:
      step 70: score
    Watched: host.key, score
    Never matched: host.key
    """
}

test "a pattern matches by itself, whatever the others cover" {
  request = Request.with_patterns(watch: ["z", "score", "units[0].hp", "host"], set_aside: [
    "a", "units", "units[1]", "clock", "z",
  ])
  expect search(request, game).patterns().never_matched == ["z", "host", "a", "z"]
}

test "a watch list that leaves nothing to compare fails" {
  request = each(
    Request.with_patterns(watch: ["scoer"]),
    Request.with_patterns(watch: ["score"], set_aside: ["score"]),
  )
  expect search(request, game) fails :nothing_compared
}

test "one step of one run is enough for a match, even after the other has ended" {
  request = Request.with_patterns(watch: ["bonus"])
  var longer = run(:left, game)
  longer[77] = :record([("bonus", :nothing)])
  (lefts, rights) = each((longer[..], longer[..50]), (longer[..50], longer[..]))
  expect search_lists(request, lefts, rights) is :ended_early(_, _, patterns)
    and patterns == Patterns { watched: ["bonus"] }
}

// The right alone gains a unit at step 10, which gains `hp` at step 30.
fn late_unit(side: Side, step: Int) -> Value {
  var fields: List<(Text, Value)> = [("note", :text("secret"))]
  if step >= 30 { fields.push(("hp", :int(7))) }
  :record([("units", :list(List.filled(drift(side, step, 10), Value.record(fields))))])
}

test "a record that one side lacks is shown without what's set aside" {
  outcome = search(Request.with_patterns(set_aside: ["units[*].note"]), late_unit)
  expect lines_of(parted_at(10, outcome)) == [`units[0]: missing on the left, {} on the right`]
  expect outcome.patterns() == Patterns { set_aside: ["units[*].note"] }
}

test "a watched value that one side lacks is shown at its own place" {
  outcome = search(Request.with_patterns(watch: ["units[*].hp"]), late_unit)
  expect lines_of(parted_at(30, outcome)) == ["units[0].hp: missing on the left, 7 on the right"]
  expect outcome.patterns() == Patterns { watched: ["units[*].hp"] }
}

// Both sides' `units` begin as a list of one record, which the right replaces at step 5.
fn search_replaced(watch: [Text], replacement: Value) -> Outcome {
  units = Value.list([:record([("hp", :int(9))])])
  search(Request.with_patterns(watch), (side, step) => {
    :record([("units", if drift(side, step, 5) == 1 { replacement } else { units })])
  })
}

test "the lists and records around a watched value aren't in the differences or the spread" {
  replacement = each(Value.int(1), :list([]), :list([:record([])]), :record([]), :unordered([]))
  expect "{search_replaced(["units[*].hp"], replacement)}" == """
    The runs parted at step 5:
      units[0].hp: 9 on the left, missing on the right
    How it spread:
      step 5: units[0].hp
    Watched: units[*].hp
    """
}

test "each side's watched values keep their places when what's around them differs in kind" {
  unit = Value.record([("hp", :int(9))])
  lost = "units[0].hp: 9 on the left, missing on the right"
  expect lines_of(parted_at(5, search_replaced(["units[*].hp", "units.hp"], unit)))
    == [lost, "units.hp: missing on the left, 9 on the right"]
  expect lines_of(parted_at(5, search_replaced(["units[*].hp"], :unordered([unit]))))
    == [`units: [{hp: 9}] on the left, unordered({hp: 9}) on the right`, lost]
}

fn crew(side: Side, step: Int) -> Value {
  var sailors = [1, 2].map(id => {
    Value.record([("id", :int(id)), ("mood", :int(Int(id == 2) * drift(side, step, 5)))])
  })

  if side is :right { sailors.reverse() }
  :record([("crew", :unordered(sailors))])
}

test "only a star reaches into an unordered collection, which is still compared whole" {
  expect search(Request.with_patterns(set_aside: ["crew[*].mood"]), crew) is :agreed(_, _)

  by_index = search(Request.with_patterns(set_aside: ["crew[0].mood"]), crew)
  expect parted_at(5, by_index).patterns.never_matched == ["crew[0].mood"]

  expect lines_of(parted_at(5, search(Request.with_patterns(watch: ["crew[*].mood"]), crew)))
    == [`crew: only the left has [{mood: 0}], and only the right has [{mood: 1}]`]
}

test "not even the names of fields that aren't compared are sent" {
  budget = Budget { parts: each(1, 3, 256) }
  request = each(
    Request.with_patterns(watch: ["*.hp"], budget: budget),
    Request.with_patterns(set_aside: ["(s to t)", "*.(s to t)"], budget: budget),
  )
  outcome = search(request, (side, step) => :record([
    ("secret unit", :record([("glow", :int(0))])),
    ("unit", :record([("hp", :int(drift(side, step, 5))), ("secret field", :nothing)])),
  ]))
  expect lines_of(parted_at(5, outcome)) == ["unit.hp: 0 on the left, 1 on the right"]
}

fn odd_names(side: Side, step: Int) -> Value {
  :record([
    ("a.b", :int(drift(side, step, 1))),
    ("*", :int(drift(side, step, 2))),
    ("a", :record([("b", :int(drift(side, step, 3)))])),
  ])
}

test "a quoted name is just one field" {
  request =
    each(Request.with_patterns(set_aside: [`"a.b"`, `"*"`]), Request.with_patterns(watch: ["*.b"]))
  expect lines_of(parted_at(3, search(request, odd_names)))
    == ["a.b: 0 on the left, 1 on the right"]
}

test "a repeated name is only refused if it's compared" {
  twins = Value.record([("a", :int(1)), ("a", :int(2)), ("b", :int(3))])
  expect search(Request.with_patterns(set_aside: ["a"]), (_, _) => twins) is :agreed(_, _)
  expect search(Request.with_patterns(set_aside: ["b"]), (_, _) => twins) fails :repeated_name("a")
}

test "a request isn't made with a bad pattern" {
  expect Request.with_patterns(set_aside: ["clock", "units["]) fails :malformed("units[")
  expect Request.with_patterns(watch: ["ids.(f to a)"]) fails :backward_range("ids.(f to a)")
}

test "recordings that were made with different lists are refused" {
  request = Request.with_patterns(set_aside: ["clock"])
  other = each(
    Request.whole_run(),
    Request.with_patterns(set_aside: ["score"]),
    Request.with_patterns(watch: ["clock"]),
  )
  left = record_list(request, run(:left, game))
  right = record_list(other, run(:right, game))
  expect Search.new(left, right) fails :wrong_request(:right)
}
