// A plain model of the order of names and places, and of which places are inside which.

import ../place { Place, Segment }
import ../request { Request }

// README.md's order of names. Numbers of one width are in order of value if they're in byte order.
pub fn model_name_sorts_before(a: Str, b: Str) -> Bool {
  width = max(a.size, b.size)
  match (is_all_digits(a), is_all_digits(b)) {
    (true, true) => (a.pad_start(width, '0'), a) < (b.pad_start(width, '0'), b)
    (true, false) => true
    (false, true) => false
    (false, false) => a < b
  }
}

fn is_all_digits(name: Str) -> Bool { name != "" and name.bytes.all(c => "0123456789".has(c)) }

pub fn model_between(first: Str, name: Str, last: Str) -> Bool {
  not model_name_sorts_before(name, first) and not model_name_sorts_before(last, name)
}

// README.md's order of places.
pub fn model_place_sorts_before(a: [Segment], b: [Segment]) -> Bool {
  match (a.first(), b.first()) {
    (some(x), some(y)) if x == y => model_place_sorts_before(a[1..], b[1..])
    (some(:item(x)), some(:item(y))) => x < y
    (some(:field(x)), some(:field(y))) => model_name_sorts_before(x, y)
    (some(:item(_)), some(:field(_))) | (none, some(_)) => true
    else => false
  }
}

pub fn is_inside(inner: [Segment], outer: Place) -> Bool {
  for at, around in outer.segments {
    segment = inner.get(at) else return false
    is_covered = match segment {
      :field(name) => model_has_name(around, name)
      :item(index) => around.has_index(index)
      :fields(first, last) => model_has_name(around, first) and model_has_name(around, last)
      :items(first, last) => around.has_index(first) and around.has_index(last)
    }

    if not is_covered { return false }
  }

  true
}

fn model_has_name(segment: Segment, name: Str) -> Bool {
  if segment is :fields(first, last) {
    model_between(first, name, last)
  } else {
    segment == :field(name)
  }
}

// Whether a request has fewer steps than an earlier one, and no other steps or parts.
pub fn is_narrower(request: Request, earlier: Request) -> Bool {
  earlier.steps.covers(request.steps)
    and request.steps != earlier.steps
    and request.parts().all(part => earlier.parts().any(outer => is_inside(part.segments, outer)))
}
