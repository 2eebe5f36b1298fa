// Finds what a state holds, a level at a time. Whatever is ignored isn't there.

import ./names { name_sorts_before }
import ./place { Segment }
import ./value { Value }

// A record's field or a list's item. An unordered collection has none, as its items have no place.
pub data Member { segment: Segment, value: read Value }

// Returns a list's items in order, or a record's fields by name.
pub fn members_of(value: Value) -> List<Member> {
  var members = List<Member>()
  match value {
    :list(items) => for index, item in items {
      members.push(Member { segment: :item(index), value: item })
    }
    :record(fields) => {
      var order = List.filled_by(fields.size, at => at)
      order.sort_with((a, b) => name_sorts_before(fields[a].0, fields[b].0))
      for at in order {
        members.push(Member { segment: :field(fields[at].0), value: fields[at].1 })
      }
    }
    else => {}
  }

  members.retain(member => member.value is not :ignored(_))
  members
}

// What a state has at a place. A state can change shape, so a place from another step may be
// missing.
pub type Contents = missing | value(read Value) | range(List<Member>)

// Returns what's directly inside a value, or in a range.
pub fn Contents.members(take self) -> List<Member> {
  match take self {
    :missing => []
    :value(value) => members_of(value)
    :range(members) => members
  }
}

// Returns what each segment picks from these members, which have to be in order.
pub fn split(take members: List<Member>, segments: [Segment]) -> List<Contents> {
  from members

  var found = List<Contents>()
  for segment in segments {
    rest = members[members.partition_point(member => comes_before(member, segment))..]
    picked = rest[..rest.partition_point(member => is_picked(member, segment))]
    found.push(
      if segment.is_range() {
        :range(copy picked)
      } else if picked.is_empty() {
        :missing
      } else {
        :value(picked[0].value)
      }
    )
  }

  found
}

fn comes_before(member: Member, segment: Segment) -> Bool {
  match (member.segment, segment) {
    (:item(index), :item(first) | :items(first, _)) => index < first
    (:field(name), :field(first) | :fields(first, _)) => name_sorts_before(name, first)
    else => false
  }
}

fn is_picked(member: Member, segment: Segment) -> Bool {
  match member.segment {
    :item(index) => segment.has_index(index)
    :field(name) => segment.has_name(name)
    :items(_, _) | :fields(_, _) => panic("a member is never a range")
  }
}
