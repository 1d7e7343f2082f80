// Says where rounding to ticks changes the answer.
import icons { Icon }
import ../rules/event { EventId }
import ../rules/marks
import ../rules/rounding_words
import ../state/document

// It goes under the board, so that its coming and going never moves an event that's being dragged.
pub view RoundingWarning() {
  found = document.warning else return

  <section class="rounding" aria-label="Rounding warning" tabindex="0">
    <h2><Icon name={icons.triangle_alert}/><span role="alert">{rounding_words.headline}</span></h2>
    <ul>
      for at, sentence in rounding_words.sentences(document.bench, found) key at {
        <li>{sentence}</li>
      }
    </ul>
  </section>
}

pub view ExactFate(id: EventId) {
  mark = marks.mark_of(document.bench, id) else return
  found = document.warning else return
  input = found.inputs.first_where(it => it.mark == mark) else return

  <p class="exact-fate">
    <Icon name={icons.triangle_alert}/>
    <span>"At the exact times, it {rounding_words.change_in_result(document.bench, input)}"</span>
  </p>
}
