// How far the selected event can slide, and the fields that edit it.
import icons { Icon }
import ../rules/bench { max_value_size }
import ../rules/marks { MarkId }
import ../rules/slide { Slide, Span }
import ../rules/slide_ends
import ../state/document
import ../state/editor
import ../state/selection
import ./fields { TextField }
import ./pieces { percent }

// The bands behind the event, on its track.
pub view SlideBands(found: Slide) {
  <Band span={found.retimed} class="retimed"/>
  <Band span={found.same} class="same"/>
}

// A band reaches half a tick past each end, as far as a drag can go before it snaps to the next.
view Band(span: Span, ...div) {
  <div
    class="band"
    style.left="{percent(span.from) - percent(1) / 2.0}%"
    style.width="{percent(span.to - span.from + 1)}%"
    ...
  ></div>
}

pub view Leeway(mark: MarkId) {
  placed = marks.get(document.bench, mark) else return
  found = selection.leeway else return

  <section class="panel leeway" aria-label="Slide">
    <h2>"How far it can slide"</h2>
    <ul class="ranges">
      <li><i class="same"></i>{same_words(found.same)}</li>
      if found.retimed != found.same {
        span = found.retimed
        <li>
          <i class="retimed"></i>"From {span.from} to {span.to}, only the output's timing changes."
        </li>
      }
      for past in slide_ends.past_ends(document.bench, selection.outcomes, found) key past.tick {
        <li>
          <i></i>
          <span>
            <button class="link" on.click={editor.place(:mark(mark), past.tick)}>
              "At {past.tick}"
            </button>
            ", {past.text}."
          </span>
        </li>
      }
    </ul>
    <MarkFields key={mark} mark={mark} text={placed.value} tick={placed.tick}/>
  </section>
}

fn same_words(span: Span) -> Text {
  if span.from == span.to { return "It can't move without changing the output." }
  "From tick {span.from} to {span.to}, the output is the same."
}

view MarkFields(mark: MarkId, text: Str, tick: Size) {
  <div class="controls">
    <label>
      "Value"
      <TextField
        text={text}
        rule="1 to {max_value_size} characters, no spaces, and not “|”."
        on.edit={editor.adjust_quietly(bench => marks.with_value(bench, mark, value))}
      />
    </label>
    <Nudge label="One tick earlier" mark={mark} to={tick - 1}>
      <Icon name={icons.arrow_left}/>
    </Nudge>
    <Nudge label="One tick later" mark={mark} to={tick + 1}><Icon name={icons.arrow_right}/></Nudge>
    <button
      class="icon"
      aria-label="Delete event"
      data-tip="Delete event"
      on.click={editor.remove_mark(mark)}
    >
      <Icon name={icons.trash}/>
    </button>
  </div>
}

view Nudge(label: Str, mark: MarkId, to: Int, children: view()) {
  <button
    class="icon"
    aria-label={label}
    data-tip={label}
    disabled={not (0 <= to <= marks.last_tick(document.bench, mark.row))}
    on.click={editor.place(:mark(mark), to)}
  >
    children()
  </button>
}
