// Finds what a state holds at a place. Whatever is ignored isn't there.

import ./place { Place, Segment }
import ./value { Value, has_no_ignored_contents, without_ignored }

// A record's field or a list's item. An unordered collection has none, as its items have no place.
pub data Member { segment: Segment, value: read Value }

// Returns a list's items in order, or a record's fields by name: all, or those that `within`
// covers.
pub fn members_of(value: Value, within: Segment? = none) -> List<Member> {
  from value

  var members = List<Member>()
  match value {
    :list(items) => {
      (start, end) = match within {
        none => (0, items.size)
        some(:item(index)) => (index, index + 1)
        some(:items(first, last)) => (first, last + 1)
        some(:field(_) | :fields(_, _)) => (0, 0)
      }

      // The list may be shorter now than when the segment was chosen.
      for index in start..min(end, items.size) {
        members.push(Member { segment: :item(index), value: items[index] })
      }
    }
    :record(fields) => {
      var chosen = List<Int>()
      for at, (name, _) in fields {
        if within is some(segment) and not segment.has_name(name) { continue }
        chosen.push(at)
      }

      chosen.sort_with((a, b) => fields[a].0 < fields[b].0)
      for at in chosen {
        members.push(Member { segment: :field(fields[at].0), value: fields[at].1 })
      }
    }
    else => {}
  }

  members.retain(member => member.value is not :ignored(_))
  members
}

// Returns what's directly inside a place, or in its range.
pub fn members_at(state: Value, place: Place) -> List<Member> {
  from state

  value = value_at(state, place) else return []
  members_of(value, place.range())
}

// Copies what's at each place, without any ignored contents. A range gives each of its members.
pub fn values_at(state: Value, places: [Place]) -> Map<Place, Value> {
  claim every _, value in result { has_no_ignored_contents(value) }

  var values = Map<Place, Value>()
  for place in places {
    if place.range() is not none {
      for member in members_at(state, place) {
        values[place.then(member.segment)] = without_ignored(member.value)
      }
    } else if value_at(state, place) is some(value) and value is not :ignored(_) {
      values[place] = without_ignored(value)
    }
  }

  values
}

// For a range, this is the list or the record that it's a range of.
fn value_at(state: Value, place: Place) -> read Value? {
  from state

  var value: read Value = state
  for segment in place.segments {
    if segment.is_range() { break }

    members = members_of(value, segment)
    value = (try members.first()).value
  }

  value
}
