import random
import ./place { Place }
import ./testing/place_model { model_between, model_name_sorts_before }
import ./testing/random_values { random_name }

fn selectors_of(text: Str) -> List<Selector> { copy Pattern.parse(text).selectors }

test selectors_of {
  "(state)"            => []
  "state"              => [:segment(:field("state"))]
  "boat.fuel"          => [:segment(:field("boat")), :segment(:field("fuel"))]
  "[3].3"              => [:segment(:item(3)), :segment(:field("3"))]
  `"a.b"."*"`          => [:segment(:field("a.b")), :segment(:field("*"))]
  `"é\"\\".""`         => [:segment(:field("é\"\\")), :segment(:field(""))]
  "*[*].*"             => [:any_field, :any_item, :any_field]
  "[16 to 31][2 to 2]" => [:segment(:items(16, 31)), :segment(:items(2, 2))]
  "(state to to)"      => [:segment(:fields("state", "to"))]
  `*.("a to b" to c)`  => [:any_field, :segment(:fields("a to b", "c"))]
}

test "any place that's printed is a pattern for that place" (segments: List<Segment>) {
  text = "{Place { segments }}"
  if segments.any(
    each => (each is :items(a, b) and a > b)
      or (each is :fields(c, d) and model_name_sorts_before(d, c))
  ) {
    expect Pattern.parse(text) fails :backward_range(_)
  } else {
    expect selectors_of(text) == segments.map(segment => Selector.segment(segment))
  }
}

test "a range has just the names between its ends, unless it's backward" (seed: u64) {
  var rng = random.new(seed)
  names = List.filled_by(12, _ => random_name(edit rng))
  for first in names {
    for last in names {
      text = "{Place {}.then(:fields(first, last))}"
      if model_name_sorts_before(last, first) {
        expect Pattern.parse(text) fails :backward_range(_)
        continue
      }

      range = Pattern.parse(text)
      for name in names {
        expect range.covers(Place {}.then(:field(name))) == model_between(first, name, last)
      }
    }
  }
}

test "a pattern covers a range only if it matches all of it" {
  pattern = Pattern.parse("[16 to 31]")
  expect pattern.covers(Place {}.then(:items(16, 31)))
  expect not pattern.covers(Place {}.then(each(Segment.items(15, 31), :items(16, 32))))
}

test "a name may have any character" {
  for code in 0..0x3000 {
    name = "a{Char.of(u32(code)) else panic("surrogates come later")}"
    expect selectors_of("{Place {}.then(:field(name))}") == [:segment(:field(name))]
  }
}

test "a malformed pattern is refused" {
  names = ["", " ", "a..b", ".a", "a.", "a b", " a", "a*", "**", "é", "(state).a", "a.(state)"]
  items = ["units[", "units[-1]", "a.[0]", "a[0]b", "a[]", "a[+1]", "a[1_0]", "a[b]", "a[0", "a]"]
  too_large = ["a[99999999999999999999]", "a[72057594037927937]"]
  ranges = ["a[1 to]", "a[1 to *]", "a[* to 1]", "(a)", "(a to b", "(* to b)"]
  quotes = [`"a`, `"a\"`, `"a\`, `"\é"`, `"a"b`, "\"a\nb\""]
  for text in names[..] + items + too_large + ranges + quotes {
    expect Pattern.parse(text) fails :malformed(quoted) and quoted == text
  }
}

test "a backward range is refused" {
  text = each(
    "units[5 to 2]",
    "ids.(f to a)",
    "[10 to 9].hp",
    "(a to B)",
    "(10 to 9)",
    "(7 to 007)",
    "(1f to 2)",
  )
  expect Pattern.parse(text) fails :backward_range(quoted) and quoted == text
}

test "a refusal quotes the pattern" {
  expect "{PatternError.malformed("")}" == `the pattern "" is malformed`
  expect "{PatternError.malformed("a..b")}" == `the pattern "a..b" is malformed`
  expect "{PatternError.backward_range("[5 to 2]")}"
    == `the pattern "[5 to 2]" has a backward range`
}
