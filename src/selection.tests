import random
import ./testing/pattern_model { written }
import ./testing/random_patterns { random_choice }
import ./testing/random_values { random_value }
import ./testing/value_model { model_same }

fn sailor(id: Int, mood: Value) -> Value { :record([("id", :int(id)), ("mood", mood)]) }

fn ship() -> Value {
  :record([
    ("crew", :unordered([sailor(1, :int(5)), sailor(2, :ignored(:int(6)))])),
    ("guns", :list([:int(7), :int(8), :int(9)])),
    ("hold", :unordered([])),
  ])
}

fn cut_ship(watch: [Text], set_aside: [Text]) -> Text {
  "{Selection.parse(watch, set_aside).cut_down(ship())}"
}

test cut_ship {
  [], ["crew", "guns[1]"]         => `{guns: [7, ignored, 9], hold: unordered()}`
  [], ["*[*]", "hold"]            => `{crew: unordered(), guns: []}`
  [], ["(state)"]                 => "ignored"
  ["guns[1 to 5]"], ["guns[2]"]   => `{guns: [ignored, 8]}`
  ["guns"], ["guns[*]"]           => `{guns: []}`
  ["guns[*]"], ["guns[0 to 2]"]   => "ignored"
  ["guns[0]"], ["guns"]           => "ignored"
  ["guns.*", "[*]"], []           => "ignored"
  ["*[*].mood"], []               => `{crew: unordered({mood: 5})}`
  ["crew[*]"], ["crew[*].id"]     => `{crew: unordered({mood: 5}, {})}`
  ["crew[0]", "crew[0 to 9]"], [] => "ignored"
  ["(h to i)"], []                => `{hold: unordered()}`
  ["hold[*]"], []                 => "ignored"
}

test "a state is cut down to what the model leaves unmarked" (seed: u64) {
  var rng = random.new(seed)
  state = Value.list(List.filled_by(4, _ => random_value(edit rng, 4)))
  for _ in 0..10 {
    choice = random_choice(edit rng, [state])
    selection = Selection.parse(written(choice.watched), written(choice.set_aside))
    expect model_same(selection.cut_down(state), choice.marked(state))
  }
}

fn around_in_ship(watch: [Text]) -> Text? {
  selection = Selection.parse(watch, [])
  "{try selection.surroundings(selection.cut_down(ship()))}"
}

test around_in_ship {
  []               => none
  ["(state)"]      => none
  ["guns"]         => `{}`
  ["guns[1]"]      => `{guns: []}`
  ["crew[*].mood"] => `{}`
}
