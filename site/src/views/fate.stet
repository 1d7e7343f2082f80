// Explains the selected event: where it came from, and what each step did with it.
import icons { Icon }
import ../rules/event { EventId }
import ../rules/lineage
import ../rules/marks
import ../rules/millis
import ../rules/story { Line }
import ../state/document
import ../state/playhead
import ./rounding { ExactFate }
import ./chips { EventChip }

pub view Fate(id: EventId) {
  marble = document.marble(id) else return
  told = story.story_of(document.played, id)

  <section class="panel fate" aria-label="Fate">
    <h2>
      <span class="chip color-{marble.color}">{marble.event.value}</span>
      " in {document.name(id.row)} at tick {id.tick}{time_of(id)}"
    </h2>
    <p class="headline" role="status">
      for at, verdict in told.verdicts key at {
        <span class="tone-{verdict.tone.name}">"{verdict.text} "</span>
      }
    </p>
    <ExactFate id={id}/>
    <ol class="journey">
      for at, line in told.lines key at { <StoryLine line={line}/> }
    </ol>
  </section>
}

fn time_of(id: EventId) -> Text {
  bench = document.bench
  if marks.mark_of(bench, id) is some(mark) and marks.get(bench, mark)?.exact is some(time) {
    return " ({time} ms)"
  }

  millis.aside(id.tick, bench.tick_length)
}

pub view Origins(id: EventId) {
  inputs = lineage.inputs_behind(document.played, id)

  <section class="panel" aria-label="Causes">
    <h2>"The inputs that caused it"</h2>
    <ul class="origins">
      for input in inputs key input.id {
        <li>
          <EventChip id={input.id}/>" in {document.name(input.id.row)} at tick {input.id.tick}"
        </li>
      }
      for timeout in lineage.timeouts_behind(document.played, id) key timeout.id {
        <li>
          <EventChip id={timeout.id}/>
          " in {document.name(timeout.id.row)} at tick {timeout.id.tick}, "
          {story.silence_of(document.played, timeout)}
        </li>
      }
    </ul>
    <small class="footnote">"Only an input can slide. Select one to see how far."</small>
  </section>
}

view StoryLine(line: Line) {
  <li class="tone-{line.tone.name}">
    match line.tone {
      :passed => <Icon name={icons.check}/>
      :dropped => <Icon name={icons.x}/>
      :waiting => <Icon name={icons.hourglass}/>
    }
    <button
      class="link when"
      aria-label="Go to tick {line.tick}"
      on.click={playhead.go_to(line.tick)}
    >
      "tick {line.tick}"
    </button>
    <p>
      <span><b>{document.name(line.row)}</b>" {line.text} "</span>
      if line.other is some(other) { <EventChip id={other}/> }
    </p>
  </li>
}
