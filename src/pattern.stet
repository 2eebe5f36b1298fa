// Patterns that match places in a state, such as units[*].hp. Any place that's printed is one.

import json
import ./names { name_sorts_before }
import ./place { MemberKey, Place, Segment, word_bytes }
import ./value { Value }

// Matches some of the members of one list, record or unordered collection.
pub type Selector = segment(Segment) | any_field | any_item

// An unordered collection's items have no keys.
pub const unordered_item: MemberKey? = none

pub fn Selector.matches(self, key: MemberKey?) -> Bool {
  match self {
    :segment(segment) => key is some(member) and segment.has(member)
    :any_field => key is some(:field(_))
    :any_item => key is some(:item(_)) | none
  }
}

fn Selector.matches_all_of(self, segment: Segment) -> Bool {
  @matches(segment.first_key()) and (not segment.is_range() or @matches(segment.last_key()))
}

pub type Pattern {
  // This is as the user wrote it.
  pub readonly text: Text,
  // There's one for each level of the state. With none, it matches the whole state.
  pub readonly selectors: List<Selector>,
}

// Whether it matches this place, or one around it.
pub fn Pattern.covers(self, place: Place) -> Bool {
  if @selectors.size > place.segments.size { return false }

  for level, selector in @selectors {
    if not selector.matches_all_of(place.segments[level]) { return false }
  }

  true
}

// Whether it matches any of a state's values. Those that are ignored don't count.
pub fn Pattern.matches_in(self, state: Value) -> Bool { reach_a_value(@selectors, state) }

fn reach_a_value(selectors: [Selector], value: Value) -> Bool {
  [next, ..] = selectors else return value is not :ignored(_)
  rest = selectors[1..]
  match value {
    :list(items) => {
      for index, item in items {
        if next.matches(:item(index)) and reach_a_value(rest, item) { return true }
      }

      false
    }
    :record(fields) =>
      fields.any(((name, field)) => next.matches(:field(name)) and reach_a_value(rest, field))
    :unordered(items) =>
      next.matches(unordered_item) and items.any(item => reach_a_value(rest, item))
    else => false
  }
}

pub type PatternError = malformed(Text) | backward_range(Text)

PatternError is Shown {
  fn text(self) -> Text {
    match self {
      :malformed(pattern) => "the pattern \"{pattern}\" is malformed"
      :backward_range(pattern) => "the pattern \"{pattern}\" has a backward range"
    }
  }
}

pub fn Pattern.parse(text: Str) -> Pattern fails PatternError {
  var selectors = List<Selector>(), reader = Reader { rest: text }
  if text == "(state)" { return Pattern { text, selectors } }

  while selectors.is_empty() or not reader.rest.is_empty() {
    selector = reader.selector(selectors.is_empty()) else fail :malformed(text)
    if is_backward(selector) { fail :backward_range(text) }
    selectors.push(selector)
  }

  Pattern { text, selectors }
}

// Only the text is sent, so what a report shows is always what was matched.
pub Pattern is StandIn {
  fn stand_in(self) -> Text { copy @text }

  fn from_stand_in(take text: Text) -> Pattern? {
    Pattern.parse(text) catch _ { none }
  }
}

fn is_backward(selector: Selector) -> Bool {
  match selector {
    :segment(:items(first, last)) => first > last
    :segment(:fields(first, last)) => name_sorts_before(last, first)
    else => false
  }
}

// Each method reads one thing from the start of `rest`, or returns none if it isn't there.
type Reader { rest: Str }

fn Reader.selector(edit self, is_first: Bool) -> Selector? {
  if @skip("[") {
    selector = try @items()
    if @skip("]") { selector } else { none }
  } else if is_first or @skip(".") {
    @fields()
  } else {
    none
  }
}

fn Reader.items(edit self) -> Selector? {
  if @skip("*") { return :any_item }

  first = try @index()
  :segment(if @skip(" to ") { :items(first, try @index()) } else { :item(first) })
}

fn Reader.fields(edit self) -> Selector? {
  if @skip("*") { return :any_field }
  if not @skip("(") { return :segment(:field(try @name())) }

  first = try @name()
  if not @skip(" to ") { return none }

  last = try @name()
  if @skip(")") { :segment(:fields(first, last)) } else { none }
}

fn Reader.index(edit self) -> Size? { Size.of(try (try @word()).to_u64()) }

fn Reader.name(edit self) -> Text? {
  if not @rest.starts_with("\"") { return @word() }

  var at = 1
  while @rest.get(at) is some(byte) {
    if byte == '"' { return json.try_decode<Text>(@next_bytes(at + 1)) }
    at += if byte == '\\' { 2 } else { 1 }
  }

  none
}

fn Reader.word(edit self) -> Text? {
  size = @rest.skip(0, word_bytes)
  if size == 0 { none } else { @next_bytes(size) }
}

fn Reader.next_bytes(edit self, size: Size) -> Text {
  text = copy @rest[..size]
  @rest = @rest[size..]
  text
}

// Returns whether `expected` came next.
fn Reader.skip(edit self, expected: Str) -> Bool {
  @rest = @rest.strip_prefix(expected) else return false
  true
}
