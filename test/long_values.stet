// Prints the difference between two very large buffers, which is one byte deep inside them.

import parted { Recorder, Recording, Request, Side }

fn record(side: Side, request: Request) -> Recording {
  var ram = List.filled(50_000_000, u8(0)), recorder = Recorder.new(request)
  ram[40_000_000] = if side is :left { 0xab } else { 0xcd }
  recorder.record(0, :record([("ram", :bytes(ram))]))
  recorder.recording()
}

fn printed(byte: Str) -> Text {
  zeros = "0".repeat(32)
  "bytes({zeros[..14]}...{zeros}{byte}{zeros[..30]}...{zeros[..9]}) (100,000,007 characters)"
}

fn main() -> u8 {
  whole = Request.whole_run()
  report = "{parted.locate(record(:left, whole), record(:right, whole), record)}"
  line = "  ram: {printed("ab")} on the left, {printed("cd")} on the right"
    + ", first differing at byte 40,000,000"
  if report.lines().has(line) { return 0 }

  Console.print(report.first_chars(1000))
  1
}
