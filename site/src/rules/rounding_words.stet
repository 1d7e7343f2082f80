// Puts a warning about rounding into words, for the page and the exports alike.
import ./bench { Bench }
import ./exact
import ./marks
import ./rounding { ChangedInput, ChangedOutput, Result, Warning }
import ./story { listed }

// Each of the `sentences` goes on from this.
pub const headline = "Rounding to ticks changes the answer. At the exact times:"

pub fn sentences(bench: Bench, found: Warning) -> List<Text> {
  found.inputs.map(input => "{name_of(bench, input)} {change_in_result(bench, input)}")
    + found.outputs.map(output => "{bench.name(output.row)} {change_in_values(output)}")
}

// This goes on from the input's name, or from "it".
pub fn change_in_result(bench: Bench, input: ChangedInput) -> Text {
  "{result_words(bench, input.exactly)}. By ticks, it {result_words(bench, input.by_ticks)}."
}

// Two inputs can have one value, so this gives the track and the time too.
fn name_of(bench: Bench, input: ChangedInput) -> Text {
  mark = marks.get(bench, input.mark) else panic("there's no such mark")
  tick_length = bench.tick_length else panic("only a bench with a tick length has a warning")
  "“{mark.value}” ({bench.name(input.mark.row)}, {exact.time_of(mark, tick_length)} ms)"
}

fn result_words(bench: Bench, result: Result) -> Text {
  outputs = listed(result.reaches.map(row => Text(bench.name(row))))
  steps = listed(result.dropped_by.map(row => Text(bench.name(row))))
  match (result.reaches.is_empty(), result.dropped_by.is_empty()) {
    (false, false) => "reaches {outputs}, and is dropped by {steps}"
    (false, true) => "reaches {outputs}"
    (true, false) => "is dropped by {steps}"
    (true, true) => "is left waiting"
  }
}

fn change_in_values(output: ChangedOutput) -> Text {
  "sends {values_words(output.exactly)}. By ticks, it sends {values_words(output.by_ticks)}."
}

fn values_words(values: [Text]) -> Text {
  if values.is_empty() { "nothing" } else { story.quoted(values) }
}
