import ./helpers { Sketch, bench_of }
import ./recipe

const chain = "a:\nb = debounce(a, 2)\nc = distinct(b)"

fn wiring(bench: Bench) -> Text { recipe.write(bench).lines()[1..].join("; ") }

test "a step is added at the bottom, or spliced in" {
  expect wiring(add_step(bench_of(chain), 0, :throttle).bench)
    == "a:; b = debounce(a, 2); c = distinct(b); throttle = throttle(a, 4)"
  expect wiring(splice_step(bench_of(chain), 1, :delay).bench)
    == "a:; b = debounce(a, 2); delay = delay(b, 4); c = distinct(delay)"
  expect wiring(splice_step(bench_of("a:\nx:\nb = zip(x, a)"), 0, :limit).bench)
    == "a:; x:; limit = limit(a, 4); b = zip(x, limit)"
}

test "a step that needs two rows takes an unread one, or else gets a new track" {
  edited = with_operation(bench_of(chain), 1, :merge)
  expect wiring(edited.bench) == "a:; input:; b = merge(a, input); c = distinct(b)"
  expect edited.row == 2
  expect wiring(add_step(add_track(bench_of(chain)).bench, 3, :until).bench)
    .ends_with("until(c, input)")
}

test "picking the other side's row swaps the sides" {
  pair = bench_of("a:\nx:\nb = zip(x, a)")
  expect wiring(with_source(pair, 2, :first, 0)).ends_with("zip(a, x)")
  expect wiring(with_source(pair, 2, :second, 1)).ends_with("zip(a, x)")
}

test "removing a step closes the gap, but a row that's needed stays" {
  expect wiring(without(bench_of(chain), 1)) == "a:; c = distinct(a)"
  expect without(bench_of(chain), 0) fails Problem { .. }
  expect without(bench_of("a:\nb = delay(a, 1)\nc = zip(a, b)"), 1) fails Problem { .. }
  expect without(bench_of("a:"), 0) fails Problem { .. }
}

// What each step reads, by name.
fn formulas(bench: Bench) -> List<Text> { bench.steps().map(step => recipe.formula(bench, step)) }

test "adding a track rewires nothing, and removing what was added undoes it" (
  sketch: Sketch,
  pick: u8,
) {
  bench = sketch.bench()
  if bench.rows.size == 12 { return }
  tracked = add_track(bench)
  expect formulas(tracked.bench) == formulas(bench)
  expect without(tracked.bench, tracked.row) == bench
  spliced = splice_step(bench, Int(pick) % bench.rows.size, :distinct)
  expect without(spliced.bench, spliced.row) == bench
}
