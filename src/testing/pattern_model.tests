// A plain model of what patterns match, and of what they leave to compare.

import ../pattern { Selector }
import ../place { Place, Segment }
import ../value { Value }
import ./place_model { model_between }

// The model's patterns are never parsed. The real code is given their texts.
pub data Choice { watched: List<List<Selector>> = [], set_aside: List<List<Selector>> = [] }

pub fn written(patterns: [List<Selector>]) -> List<Text> {
  patterns.map(selectors => {
    if selectors.is_empty() { return "(state)" }

    pieces = selectors.map(selector => match selector {
      :any_field => copy ".*"
      :any_item => copy "[*]"
      :segment(segment) => {
        dot = if segment is :field(_) | :fields(_, _) { "." } else { "" }
        "{dot}{Place { segments: [segment] }}"
      }
    })

    copy pieces.join("").trim_prefix(".")
  })
}

// The way to a value. An unordered collection's item has no segment.
pub type Way = List<Segment?>

fn then(way: Way, segment: Segment?) -> Way { way + [segment] }

// Lists the way to every value that isn't ignored, or inside one that is.
pub fn ways_in(value: Value, way: Way) -> List<Way> {
  inner: List<List<Way>> = match value {
    :ignored(_) => return []
    :list(items) => List.filled_by(items.size, i => ways_in(items[i], then(way, :item(i))))
    :record(fields) => fields.map(((name, field)) => ways_in(field, then(way, :field(name))))
    :unordered(items) => items.map(item => ways_in(item, then(way, none)))
    else => []
  }

  inner.flatten() + [way]
}

fn covers(selectors: [Selector], way: Way) -> Bool {
  for level, selector in selectors {
    if level == way.size { return false }

    is_match = match (selector, way[level]) {
      (:any_field, some(:field(_))) | (:any_item, some(:item(_)) | none) => true
      (:segment(:fields(first, last)), some(:field(name))) => model_between(first, name, last)
      (:segment(:items(first, last)), some(:item(index))) => first <= index <= last
      (:segment(only), some(segment)) => only == segment
      else => false
    }

    if not is_match { return false }
  }

  true
}

// Marks as ignored what's set aside, and whatever neither is nor holds something watched.
pub fn Choice.marked(self, value: Value, way: Way = []) -> Value {
  if @set_aside.any(selectors => covers(selectors, way)) { return :ignored(value) }

  marked: Value = match value {
    :list(items) => :list(List.filled_by(items.size, i => @marked(items[i], then(way, :item(i)))))
    :record(fields) =>
      :record(fields.map(((name, field)) => (copy name, @marked(field, then(way, :field(name))))))
    :unordered(items) => :unordered(items.map(item => @marked(item, then(way, none))))
    else => value
  }

  if ways_in(marked, way).any(each => @is_watched(each)) { marked } else { :ignored(value) }
}

fn Choice.is_watched(self, way: Way) -> Bool {
  @watched.is_empty() or @watched.any(selectors => covers(selectors, way))
}

pub fn Choice.watches(self, place: [Segment]) -> Bool {
  var way = Way()
  for segment in place { way.push(segment) }
  @is_watched(way)
}

pub fn Choice.never_matched(self, states: [Value]) -> List<Text> {
  ways = Set.of(states.flat_map(state => ways_in(state, [])))
  written((@watched + @set_aside).filter(selectors => not ways.any(way => covers(selectors, way))))
}

// Changes each value that isn't compared.
pub fn Choice.scrambled(self, value: Value, way: Way = []) -> Value {
  if @marked(value, way) is :ignored(_) { return with_other_contents(value) }

  match value {
    :list(items) =>
      :list(List.filled_by(items.size, i => @scrambled(items[i], then(way, :item(i)))))
    :record(fields) => :record(
      fields.map(((name, field)) => (copy name, @scrambled(field, then(way, :field(name)))))
    )
    :unordered(items) => :unordered(items.map(item => @scrambled(item, then(way, none))))
    else => value
  }
}

// It keeps the shape, since a recording does say which patterns matched.
fn with_other_contents(value: Value) -> Value {
  match value {
    :list(items) => :list(items.map(item => with_other_contents(item)))
    :record(fields) =>
      :record(fields.map(((name, field)) => (copy name, with_other_contents(field))))
    :unordered(items) => :unordered(items.map(item => with_other_contents(item)))
    :ignored(_) => :ignored(:text("secret"))
    else => :text("secret")
  }
}
