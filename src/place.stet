// Names a place in a state, such as boats[3].speed.

import bytes { Bytes }
import json
import ./names {
  is_numeral, name_sorts_before, names_are_in_order, spec_name_sorts_before, value_of,
}

// Picks out one member of a record or a list. It borrows the name, so it costs nothing to make.
pub type MemberKey = field(Str) | item(Size)

// Items come first, by position, and then fields, in the order of names.
pub fn MemberKey.sorts_before(self, other: MemberKey) -> Bool {
  match (self, other) {
    (:item(a), :item(b)) => a < b
    (:field(a), :field(b)) => name_sorts_before(a, b)
    (:item(_), :field(_)) => true
    (:field(_), :item(_)) => false
  }
}

pub fn MemberKey.segment(self) -> Segment {
  match self {
    :field(name) => :field(name)
    :item(index) => :item(index)
  }
}

// One level of a place that's kept or sent. It has all the members from one key to another, which
// are the same key unless it's a range.
pub type Segment =
  | field(Text)
  | item(Size)
  | fields(first: Text, last: Text)
  | items(first: Size, last: Size)

pub fn Segment.is_range(self) -> Bool { self is :fields(_, _) | :items(_, _) }

internal fn Segment.first_key(self) -> MemberKey {
  match self {
    :field(name) | :fields(name, _) => :field(name)
    :item(index) | :items(index, _) => :item(index)
  }
}

internal fn Segment.last_key(self) -> MemberKey {
  match self {
    :field(name) | :fields(_, name) => :field(name)
    :item(index) | :items(_, index) => :item(index)
  }
}

internal fn Segment.has(self, key: MemberKey) -> Bool {
  match key {
    :field(name) => @has_name(name)
    :item(index) => @has_index(index)
  }
}

pub fn Segment.has_index(self, index: Size) -> Bool {
  match self {
    :item(only) => index == only
    :items(first, last) => first <= index <= last
    :field(_) | :fields(_, _) => false
  }
}

pub fn Segment.has_name(self, name: Str) -> Bool {
  match self {
    :field(only) => name == only
    :fields(first, last) => not name_sorts_before(last, name) and not name_sorts_before(name, first)
    :item(_) | :items(_, _) => false
  }
}

pub proof fn a_range_has_the_names_between(first: Str, last: Str, name: Str) {
  spec is_inside = Segment.fields(first, last).has_name(name)
  spec ends_are_numbers = is_numeral(first) and is_numeral(last)

  claim is_inside
    == (not spec_name_sorts_before(name, first) and not spec_name_sorts_before(last, name))
  claim if ends_are_numbers and is_inside {
    is_numeral(name) and value_of(first) <= value_of(name) <= value_of(last)
  }

  claim if ends_are_numbers
      and is_numeral(name)
      and value_of(first) < value_of(name) < value_of(last) {
    is_inside
  }

  // The name is compared once with each end.
  names_are_in_order(name, first)
  names_are_in_order(last, name)
}

// With no segments, it's the whole state. This package only puts a range at the end.
pub data Place is Bytes { segments: List<Segment> = [] }

// Returns the range that a place ends in, if it does.
pub fn Place.range(self) -> Segment? {
  last = try @segments.last()
  if last.is_range() { last } else { none }
}

// Goes one level down. A range isn't a level of the state, so what's picked from one replaces it.
pub fn Place.then(self, segment: Segment) -> Place {
  var segments = copy @segments
  if @range() is not none { _ = segments.pop() }
  segments.push(segment)
  Place { segments }
}

// Goes level by level, by first keys. A place comes before those inside it.
internal fn Place.sorts_before(self, other: Place) -> Bool {
  level = @segments.common_prefix(other.segments).size
  if level == other.segments.size { return false }
  if level == @segments.size { return true }

  @segments[level].first_key().sorts_before(other.segments[level].first_key())
}

Place is Shown {
  fn text(self) -> Text {
    if @segments.is_empty() { return "(state)" }

    var out = ""
    for segment in @segments {
      dot = if out.is_empty() { "" } else { "." }
      match segment {
        :field(name) => out.add("{dot}{name_text(name)}")
        :item(index) => out.add("[{index}]")
        :fields(first, last) => out.add("{dot}({name_text(first)} to {name_text(last)})")
        :items(first, last) => out.add("[{first} to {last}]")
      }
    }

    out
  }
}

pub const word_bytes = ascii_set_where(c => c.is_letter() or c.is_digit() or c == '_')

// Quotes a name unless it's one plain word, so that a field named "a.b" can't pass for two.
pub fn name_text(name: Str) -> Text {
  is_word = not name.is_empty() and name.bytes.all(c => word_bytes.has(c))
  if is_word { name } else { json.quote(name) }
}
