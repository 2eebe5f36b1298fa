// Adds up each part's fingerprints over all the steps so far, so that no difference is forgotten
// when a checkpoint is dropped.

import ./fingerprint { field_seed, fingerprint, item_seed, own_print, step_seed }
import ./outline { Outline, root }
import ./place { Segment }
import ./value { Value }

// A part's print covers what's in it but in none of its children. Together they cover the whole
// state, including fields that appear after the outline was made.
pub type Tally {
  pub readonly outline: Outline,
  pub readonly prints: List<u64>,
  children: List<List<Size>>,
}

pub fn Tally.new(take outline: Outline) -> Tally {
  Tally { prints: List.filled(outline.part_count(), u64(0)), children: outline.children(), outline }
}

pub fn Tally.add(edit self, step: Size, state: Value) {
  Router { outline: @outline, children: @children }.add(state, step_seed(step), root, edit @prints)
}

type Router { outline: read Outline, children: [List<Size>] }

fn Router.add(self, value: Value, seed: u64, part: Size, edit prints: [u64]) {
  match value {
    :list(items) if not @children[part].is_empty() => {
      prints[part] +%= own_print(value, seed)
      for index, item in items {
        @add_member(item, item_seed(seed, index), @route_item(part, index), edit prints)
      }
    }
    :record(fields) if not @children[part].is_empty() => {
      prints[part] +%= own_print(value, seed)
      for (name, field) in fields {
        @add_member(field, field_seed(seed, name), @route_field(part, name), edit prints)
      }
    }
    else => prints[part] +%= fingerprint(value, seed)
  }
}

// A member is a part by itself, or else counts toward the smallest part that's around it.
type Route = exactly(Size) | inside(Size)

fn Router.add_member(self, value: Value, seed: u64, route: Route, edit prints: [u64]) {
  match route {
    :exactly(part) => @add(value, seed, part, edit prints)
    :inside(part) => prints[part] +%= fingerprint(value, seed)
  }
}

fn Router.route_item(self, part: Size, index: Size) -> Route {
  @route(part, segment => segment.has_index(index))
}

fn Router.route_field(self, part: Size, name: Str) -> Route {
  @route(part, segment => segment.has_name(name))
}

fn Router.route(self, start: Size, covers: fn(Segment) -> Bool) -> Route {
  var part = start
  while @children[part].first_where(child => covers(@outline.branch(child).segment))
      is some(found) {
    if not @outline.branch(found).segment.is_range() { return :exactly(found) }
    part = found
  }

  :inside(part)
}
