// Prints the difference between two very large buffers, which is one byte deep inside them.

import parted { Request, Side, Value }
import /src/testing/unchecked { search_runs }

fn state(side: Side) -> Value {
  var ram = List.filled(50_000_000, u8(0))
  ram[40_000_000] = if side is :left { 0xab } else { 0xcd }
  :record([("ram", :bytes(ram))])
}

fn printed(byte: Str) -> Text {
  zeros = "0".repeat(32)
  "bytes({zeros[..14]}...{zeros}{byte}{zeros[..30]}...{zeros[..9]}) (100,000,007 characters)"
}

fn main() -> u8 {
  report = "{search_runs(Request.whole_run(), 1, (side, _) => state(side))}"
  line = "  ram: {printed("ab")} on the left, {printed("cd")} on the right"
    + ", first differing at byte 40,000,000"
  if report.lines().has(line) { return 0 }

  Console.print(report.first_chars(1000))
  1
}
