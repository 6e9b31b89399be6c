import random { Rng }
import ./formula { parse }
import ./interval { point }
import ./samples
import ./viewport { Viewport }

// Jumps in each direction in turn, from x = 0, and lists where the cursor stops. The nth of the
// differences is with curve n.
fn stops(differences: [Str], directions: [Direction]) -> Text {
  targets = List.filled_by(differences.size, at => Target {
    partner: :curve(at),
    difference: parse(differences[at]),
  })

  var trail = Trail.new(), axis = Axis.new(), visited = List<Text>()
  for direction in directions {
    match trail.jump(targets, axis, direction) {
      :to(stop) => {
        expect axis.move_anchor(stop.x) and stop.candidate.stretch.has(stop.x)
        :curve(at) = stop.partner else panic("the axis wasn't a target")
        visited.push("{stop.x.round_to(9)}{["a", "b", "c"][at]}")
      }
      :none_until(x) => visited.push("<{x.round()}>")
    }
  }

  visited.join(" ")
}

fn rightward(count: Size) -> List<Direction> { List.filled(count, Direction.right) }

test "a root under the cursor is the first stop, and isn't found again" {
  expect stops(["x^3 - x"], [:right, :right, :left, :left, :right]) == "0a 1a 0a -1a 0a"
  expect stops(["x^2"], [:left, :left, :right]) == "0a <-2048> <2048>"
}

test "the nearest crossing comes first, whichever curve it's with" {
  expect stops(["(x - 1)(x - 4)", "x - 3", "x - 2"], rightward(4)) == "1a 2c 3b 4a"
}

test "where three curves meet, the cursor stops once for each other curve" {
  expect stops(["x - 1", "x^2 - 1"], [:right, :right, :left]) == "1a 1b -1b"
}

test "crossings far closer than a dot are all visited, in both directions" {
  expect stops(["sin(1e6 pi x)", "cos(1e6 pi x)"], rightward(3)) == "0a 5e-7b 0.000001a"
  expect stops(["(x - 1)(x - 1.000002)", "x - 1.000001"], [:right, :right, :right, :left, :left])
    == "1a 1.000001b 1.000002a 1.000001b 1a"
}

test "a curve that's the same as the traced one doesn't hide the others" {
  expect stops(["x - x", "x - 2"], rightward(2)) == "0a 2b"
}

test "each try looks further" {
  expect stops(["x - 5000"], rightward(3)) == "<2048> <4096> 5000a"
}

test "a root just behind the cursor isn't the next one" {
  expect stops(["(x - 0.00007)(x + 1)"], [:left]) == "-1a"
}

test "the cursor visits every crossing in order" (eighths: List<(i8, Bool)>, direction: Direction) {
  var differences: List<Text> = ["1", "1"], wanted = List<(F64, Text)>()
  for (n, is_second) in Set.of(eighths.first_items(6)).keys() {
    (x, at) = (F64(n) / 8.0, if is_second { 1 } else { 0 })
    differences[at].add("(x - {x})")
    if x * direction.sign >= 0.0 { wanted.push((x * direction.sign, "{x}{["a", "b"][at]}")) }
  }

  visited = stops(differences.map(text => text[..]), List.filled(wanted.size + 1, direction))
  (crossings, end) = visited.cut('<')
  expect Set.of(crossings.words().map(word => Text(word))) == Set.of(wanted.map(pair => pair.1))
  expect crossings.words()
      .map(word => word[..word.size - 1].to_float().map(x => x * direction.sign))
    == wanted.map(pair => pair.0).sorted_by(x => x).map(x => some(x))
  expect end is not none
}

test "a crossing inside another curve's blurred one isn't passed" {
  blurred = "x^6 - 6x^5 + 15x^4 - 20x^3 + 15x^2 - 6x + 1"
  expect stops([blurred, "x - 0.999"], rightward(2)) == "0.999a 0.999b"
  expect stops(["x - 0.999", blurred], rightward(2)) == "0.999b 0.999a"
  expect stops([blurred, "x - 1"], rightward(2)) == "1a 1b"
}

test "a step back to a crossing under the cursor doesn't bring a root up again" {
  roots = Target { partner: :axis, difference: parse("(x - 1)(x - 1.00000001)") }
  crossing = Target { partner: :curve(0), difference: parse("x - 1") }
  var trail = Trail.new(), axis = Axis.new()
  for target in [roots, roots, crossing] {
    expect trail.jump([target], axis, :right) is :to(stop) and axis.move_anchor(stop.x)
  }

  expect axis.anchor == 1.0 and trail.jump([roots], axis, :right) is :none_until(_)
}

data KnownTarget { target: Target, roots: List<F64> }

// The roots come in clusters around three places. Some only touch zero, and rounding blurs others.
fn random_target(edit rng: Rng, partner: Partner, axis: Axis) -> KnownTarget {
  var difference: Formula = :number(point(1.0)), roots = List<F64>()
  for _ in 0..rng.between(1, 3) {
    dots =
      F64(8 * rng.between(-1, 1)) + F64(rng.between(-3, 3)).ldexp(-[0, 7, 12, 22][rng.below(4)])
    root = axis.anchor + dots * axis.dot_width()
    factor = parse(["x", "x", "x^2", "x + 1e13 - 1e13"][rng.below(4)])
    difference = :combine(:multiply, difference, samples.moved_to(factor, root, axis.dot_width()))
    roots.push(root)
  }

  KnownTarget { target: Target { partner, difference }, roots }
}

data Report { partner: Partner, stretch: Interval, dot_width: F64 }

// A root that has been reported may be passed, unless a zoom has since set it apart.
fn Report.excuses(self, root: F64, axis: Axis) -> Bool {
  is_apart = axis.dot_width() < @dot_width and (root - axis.anchor).abs() > axis.dot_width() / 16.0
  @stretch.has(root) and not is_apart
}

test "in any view, no root is passed, whatever is turned, hidden or zoomed between jumps" (
  seed: Int,
) {
  var rng = random.new(seed), view = Viewport { x: samples.random_axis(edit rng) }
  all = [Partner.axis, :curve(0), :curve(1)].map(
    partner => random_target(edit rng, partner, view.x)
  )
  var trail = Trail.new(), direction = Direction.right, reports = List<Report>()
  var visited = Set<(Partner, u64)>()  // since the last turn or zoom
  for _ in 0..12 {
    drawn = all.filter(_ => rng.chance(0.7))
    if drawn.is_empty() { continue }

    if rng.chance(0.3) {
      (direction, visited) = (if direction is :right { :left } else { :right }, Set())
      reports.retain(report => report.stretch.has(view.x.anchor))
    }

    if rng.chance(0.2) {
      (view, visited) = (view.zoomed(rng.between(-8, 12), 0) else view, Set())
    }

    jump = trail.jump(drawn.map(known => known.target), view.x, direction)
    passed_until = match jump {
      :to(stop) => stop.x - direction.sign * view.x.dot_width() / 1e6
      :none_until(x) => x
    }

    for known in drawn {
      partner = known.target.partner
      for root in known.roots {
        if direction.is_before(view.x.anchor, root) and direction.is_before(root, passed_until) {
          expect (jump is :to(stop)
              and stop.partner == partner
              and stop.candidate.stretch.has(root))
            or reports.any(report => report.partner == partner and report.excuses(root, view.x))
        }
      }
    }

    :to(stop) = jump else continue
    stretch = stop.candidate.stretch
    known = drawn.first_where(each => each.target.partner == stop.partner) else panic("it's hidden")
    if stop.candidate.verdict is :confirmed {
      root = known.roots.first_where(x => stretch.has(x)) else panic("a false root is confirmed")
      expect not visited.has((stop.partner, root.bits()))
      visited.add((stop.partner, root.bits()))
    }

    reports.push(Report { partner: stop.partner, stretch, dot_width: view.x.dot_width() })
    expect stretch.has(stop.x)
    if not view.x.move_anchor(stop.x) { return }
  }
}

// Each has one root, at 0, where its sign changes unless it only touches.
const odd_shapes = [
  "x",
  "x + 1e6 - 1e6",
  "sin(x) - x",
  "sin(x) - (x - x^3/6)",
  "sin(x) - (x - x^3/6 + x^5/120)",
  "exp(x) - (1 + x + x^2/2)",
  "atan(x) - (x - x^3/3)",
  "(x + 1)^3 - 3(x + 1)^2 + 3(x + 1) - 1",
]

const even_shapes = ["x^2", "cos(x) - (1 - x^2/2)", "exp(x) - 1 - x", "sin(x)/x - (1 - x^2/6)"]

test "a root that the cursor starts on is one stop, with the right verdict, at any zoom" (
  seed: Int,
  direction: Direction,
) {
  var rng = random.new(seed), view = Viewport {}
  root = if rng.chance(0.5) { 0.0 } else { rng.normal().clamp(-3.0, 3.0) }
  is_crossing = rng.chance(0.7)
  text = if is_crossing {
    odd_shapes[rng.below(odd_shapes.size)]
  } else {
    even_shapes[rng.below(even_shapes.size)]
  }

  target = Target { partner: :axis, difference: samples.moved_to(parse(text), root, 0.125) }
  expect view.x.move_anchor(root)
  var axis = (view.zoomed(rng.between(-4, [8, 40][rng.below(2)]), 0) else panic("it's too deep")).x
  var trail = Trail.new()
  :to(stop) = trail.jump([target], axis, direction) else panic("it found nothing")
  expect stop.candidate.stretch.has(root) and (stop.candidate.verdict is :confirmed) == is_crossing
  expect (stop.x - root).abs() < axis.dot_width() and axis.move_anchor(stop.x)
  for _ in 0..2 {
    expect trail.jump([target], axis, Direction.all[rng.below(2)]) is :none_until(_)
  }
}

test "the stop that the cursor starts in takes in no root that's apart from it" {
  (text, visited) = each(
    ("(sin(x) - (x - x^3/6))(x + 0.05)(x - 1)", "0a -0.05a"),
    (`{x < -100: (x + 103)^2, x < 1: 0, 1}`, "0a -103a"),
    (`{x < -9: 1, x < -3: 0, x < -2.5: 1, x < 1: 0, 1}`, "0a -3a"),
    // This is x^2 (x + 2)^2, in terms that nearly cancel.
    (
      "(x + 502)^4 - 2004(x + 502)^3 + 1506004(x + 502)^2 - 503004000(x + 502) + 63001000000",
      "0a -2a",
    ),
  )
  expect stops([text], [:right, :left]) == visited
}
