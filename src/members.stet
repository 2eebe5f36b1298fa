// Finds what a state holds, a level at a time. Whatever is ignored isn't there.

import ./names { name_sorts_before }
import ./place { MemberKey, Segment }
import ./value { Value }

// A record's field or a list's item. An unordered collection has none, as its items have no place.
pub data Member { key: MemberKey, value: read Value }

// Returns a list's items in order, or a record's fields by name.
pub fn members_of(value: Value) -> List<Member> {
  var members = List<Member>()
  match value {
    :list(items) => for index, item in items {
      members.push(Member { key: :item(index), value: item })
    }
    :record(fields) => {
      var order = List.filled_by(fields.size, at => at)
      order.sort_with((a, b) => name_sorts_before(fields[a].0, fields[b].0))
      for at in order {
        members.push(Member { key: :field(fields[at].0), value: fields[at].1 })
      }
    }
    else => {}
  }

  members.retain(member => member.value is not :ignored(_))
  members
}

// What each of two values has for one key.
pub data Pair { key: MemberKey, left: read Value?, right: read Value? }

// Returns a pair for each of the left's members, and then for each that only the right has.
pub fn paired_members(left: read Value?, right: read Value?) -> List<Pair> {
  lefts = if left is some(value) { members_of(value) } else { [] }
  rights = if right is some(value) { members_of(value) } else { [] }
  var pairs = lefts.map(member => Pair { key: member.key, left: member.value, right: none })

  // Both lists are in order, so one pass finds every match.
  var at = 0
  for member in rights {
    while at < lefts.size and lefts[at].key.sorts_before(member.key) { at += 1 }
    if at < lefts.size and lefts[at].key == member.key {
      pairs[at].right = member.value
      at += 1
    } else {
      pairs.push(Pair { key: member.key, left: none, right: member.value })
    }
  }

  pairs
}

// What a state has at a place. A state can change shape, so a place from another step may be
// missing.
pub type Contents = missing | value(read Value) | range(List<Member>)

// Returns what's directly inside a value, or in a range.
pub fn Contents.members(take self) -> List<Member> {
  match take self {
    :missing => []
    :value(value) => members_of(value)
    :range(members) => members
  }
}

// Returns what each segment picks from these members, which have to be in order.
pub fn split(take members: List<Member>, segments: [Segment]) -> List<Contents> {
  from members

  var found = List<Contents>()
  for segment in segments {
    first = segment.first_key()
    rest = members[members.partition_point(member => member.key.sorts_before(first))..]
    picked = rest[..rest.partition_point(member => segment.has(member.key))]
    found.push(
      if segment.is_range() {
        :range(copy picked)
      } else if picked.is_empty() {
        :missing
      } else {
        :value(picked[0].value)
      }
    )
  }

  found
}
