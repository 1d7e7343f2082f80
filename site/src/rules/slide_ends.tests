import ./helpers { Sketch }
import ./marks { MarkId }

test "past each end of a slide, some output is named as changed" (sketch: Sketch) {
  bench = sketch.with_steps_up_to(2).bench()
  mark = MarkId { row: each(0, 1), index: 0 }
  tick = marks.get(bench, mark)?.tick else return
  outcomes = slide.outcomes(bench, mark)
  for past in past_ends(bench, outcomes, slide.slide_from(outcomes, tick)) {
    expect bench.outputs().any(row => past.text.starts_with("{bench.name(row)} "))
  }
}
