// The bytes that two machines send each other, which may come from different builds.

import parted { Budget, Recording, Request, Search, Side, Value }
import xxh
import /src/testing/searches { record }

fn fleet(side: Side, step: Int) -> Value {
  boats = List.filled_by(20, id => {
    fuel = step + Int(side is :right and id == 17 and step >= 41)
    ("{id}", Value.record([("fuel", :list([:int(fuel)])), ("glow", :int(Int(side)))]))
  })

  :record([("boats", :record(boats)), ("crew", :unordered([:text("Ann")]))])
}

// If this has to change, so does the number in envelope.stet's header.
test "a search's bytes stay the same from one build to the next" {
  first = Request.with_patterns(
    watch: ["boats.*", "crew[*]", "wind"],
    set_aside: ["boats.*.glow"],
    budget: Budget { checkpoints: 4, parts: 8 },
  )
  (left, right) = record_both(first)
  var search = Search.new(left, right), sent = first.to_bytes() + left.to_bytes() + right.to_bytes()
  while search.next() is :replay(request) {
    replays = record_both(request)
    sent += request.to_bytes() + replays.0.to_bytes() + replays.1.to_bytes()
    search.add(replays.0, replays.1)
  }

  expect xxh.xxh64(sent) == 3558173088281153794
}

// The right run is shorter, so the left's first replay goes on past its end.
fn record_both(request: Request) -> (Recording, Recording) {
  (
    record(request, 100, step => fleet(:left, step)),
    record(request, 45, step => fleet(:right, step)),
  )
}
