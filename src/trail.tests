import ./formula { parse }

// Jumps in each direction in turn, from x = 0, and lists where the cursor stops. The nth of the
// differences is with curve n.
fn stops(differences: [Str], directions: [Direction]) -> Text {
  targets = List.filled_by(differences.size, at => Target {
    partner: :curve(at),
    difference: parse(differences[at]),
  })

  var trail = Trail.new(), axis = Axis.new(), visited = List<Text>()
  for direction in directions {
    match trail.jump(targets, axis, direction) {
      :to(stop) => {
        expect axis.move_anchor(stop.x) and stop.candidate.stretch.has(stop.x)
        :curve(at) = stop.partner else panic("the axis wasn't a target")
        visited.push("{stop.x.round_to(9)}{["a", "b", "c"][at]}")
      }
      :none_until(x) => visited.push("<{x.round()}>")
    }
  }

  visited.join(" ")
}

fn rightward(count: Size) -> List<Direction> { List.filled(count, Direction.right) }

test "a root under the cursor is the first stop, and isn't found again" {
  expect stops(["x^3 - x"], [:right, :right, :left, :left, :right]) == "0a 1a 0a -1a 0a"
  expect stops(["x^2"], [:left, :left, :right]) == "0a <-2048> <2048>"
}

test "the nearest crossing comes first, whichever curve it's with" {
  expect stops(["(x - 1)(x - 4)", "x - 3", "x - 2"], rightward(4)) == "1a 2c 3b 4a"
}

test "where three curves meet, the cursor stops once for each other curve" {
  expect stops(["x - 1", "x^2 - 1"], [:right, :right, :left]) == "1a 1b -1b"
}

test "crossings far closer than a dot are all visited, in both directions" {
  expect stops(["sin(1e6 pi x)", "cos(1e6 pi x)"], rightward(3)) == "0a 5e-7b 0.000001a"
  expect stops(["(x - 1)(x - 1.000002)", "x - 1.000001"], [:right, :right, :right, :left, :left])
    == "1a 1.000001b 1.000002a 1.000001b 1a"
}

test "a curve that's the same as the traced one doesn't hide the others" {
  expect stops(["x - x", "x - 2"], rightward(2)) == "0a 2b"
}

test "each try looks further" {
  expect stops(["x - 5000"], rightward(3)) == "<2048> <4096> 5000a"
}

test "a root just behind the cursor isn't the next one" {
  expect stops(["(x - 0.00007)(x + 1)"], [:left]) == "-1a"
}

test "the cursor visits every crossing in order" (eighths: List<(i8, Bool)>, direction: Direction) {
  var differences: List<Text> = ["1", "1"], wanted = List<(F64, Text)>()
  for (n, is_second) in Set.of(eighths.first_items(6)).keys() {
    (x, at) = (F64(n) / 8.0, if is_second { 1 } else { 0 })
    differences[at].add("(x - {x})")
    if x * direction.sign >= 0.0 { wanted.push((x * direction.sign, "{x}{["a", "b"][at]}")) }
  }

  visited = stops(differences.map(text => text[..]), List.filled(wanted.size + 1, direction))
  (crossings, end) = visited.cut('<')
  expect Set.of(crossings.words().map(word => Text(word))) == Set.of(wanted.map(pair => pair.1))
  expect crossings.words()
      .map(word => word[..word.size - 1].to_float().map(x => x * direction.sign))
    == wanted.map(pair => pair.0).sorted_by(x => x).map(x => some(x))
  expect end is not none
}
