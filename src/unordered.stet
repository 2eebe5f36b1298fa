// Matches up the items of two unordered collections, by their texts.

import ./value { Value }

// Returns the copies in `items` that `others` has no match for, in the byte order of their texts.
pub fn surplus(items: [Value], others: [Value]) -> List<Value> {
  var counts = Map<Text, Int>(), extra = List<Value>()
  for other in others { counts.increment("{other}") }
  for item in items {
    if item is :ignored(_) { continue }

    edit count = counts.get_or_insert("{item}", 0)
    if count > 0 { count -= 1 } else { extra.push(item) }
  }

  extra.sort_by(item => "{item}")
  extra
}
