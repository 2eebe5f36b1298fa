// Searches a list of a million items that all differ, and checks that they come in order.

import parted { Request, Value }
import /src/testing/unchecked { search_runs }

const size = 1_000_000

fn main() -> u8 {
  outcome = search_runs(Request.whole_run(), 10, (side, step) => {
    :list(List.filled(size, Value.int(Int(side is :right and step >= 3))))
  })

  is_in_order = outcome is :diverged(found)
    and found.step == 3
    and found.differences.map(each => "{each.place}") == List.filled_by(size, at => "[{at}]")
  if is_in_order { return 0 }

  Console.print("{outcome}".first_chars(200))
  1
}
