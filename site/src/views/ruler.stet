// The ruler, which is also the slider that scrubs through time.
import icons { Icon }
import ../rules/millis
import ../state/document
import ../state/playhead
import ./pieces { percent }

pub view Ruler() {
  task follow_playhead {
    restart on playhead.tick

    Window.scroll_into_view("knob")
  }

  <div class="ruler">
    <div class="head"><Transport/></div>
    <div class="field">
      for tick in 0..=document.bench.length {
        <span
          class="notch"
          class.major={tick % 5 == 0}
          class.covered={(tick - playhead.tick).abs() <= 1}
          style.left="{percent(tick)}%"
          aria-hidden="true"
        >
          if tick % 5 == 0 { "{tick}" }
        </span>
      }
      if document.bench.tick_length is some(tick_length) {
        for tick in 0..=document.bench.length by 5 {
          <span class="millis" style.left="{percent(tick)}%" aria-hidden="true">
            "{tick * tick_length} ms"
          </span>
        }
      }
      <input
        id="playhead"
        class="scrubber"
        type="range"
        aria-label="Playhead"
        min="0"
        max={document.bench.length}
        value={Int(playhead.tick)}
        on.input={playhead.go_to(value)}
      />
      <span id="knob" class="knob" style.left="{percent(playhead.tick)}%" aria-hidden="true">
        "{playhead.tick}"
      </span>
    </div>
    <div class="tail">
      <strong>"After tick {playhead.tick}"</strong>
      <small class="muted">{millis.aside(playhead.tick, document.bench.tick_length)}</small>
    </div>
  </div>
}

view Transport() {
  <div class="transport" role="group" aria-label="Playback">
    <button class="primary small play" on.click={playhead.toggle_playing()}>
      if playhead.is_playing {
        <Icon name={icons.pause}/>"Pause"
      } else {
        <Icon name={icons.play}/>"Play"
      }
    </button>
    <Skip label="Previous happening" to={playhead.previous_busy}>
      <Icon name={icons.skip_back}/>
    </Skip>
    <Skip label="Next happening" to={playhead.next_busy}><Icon name={icons.skip_forward}/></Skip>
  </div>
}

view Skip(label: Str, to: Size?, children: view()) {
  <button
    class="ghost icon small"
    aria-label={label}
    data-tip={label}
    disabled={to is none}
    on.click={if to is some(tick) { playhead.go_to(tick) }}
  >
    children()
  </button>
}
