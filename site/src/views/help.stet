// The legend under the board, and the dialog that states the bench's rules.
import icons { Icon }
import widgets/dialog
import widgets/shortcuts
import ../state/commands

pub view Legend() {
  <div class="legend color-0">
    <p>"Drag an event on an input track, or click the track to add one."</p>
    <ul aria-label="Legend">
      <li><span class="marble" aria-hidden="true">"a"</span>"event"</li>
      <li><span class="marble vanished" aria-hidden="true">"a"</span>"lost further down"</li>
      <li><span class="bar"></span>"timer"</li>
      <li><span class="cross"><Icon name={icons.x}/></span>"dropped here"</li>
      <li><span class="finish"></span>"stream finishes"</li>
    </ul>
  </div>
}

pub view HelpDialog(on.close) {
  <dialog.Dialog class="wide-dialog help" aria-label="How the bench works" on.close={on.close()}>
    <h2 tabindex="-1" autofocus>"How the bench works"</h2>
    <div class="columns">
      <div><Rules/><Timeout/><Rounding/></div>
      <div>
        <Milliseconds/>
        <h3>"Keys"</h3>
        <p>"The arrow keys move the event that has the focus, by five ticks with Shift."</p>
        <p>"F8 goes to a notice's button, such as the one that puts back a deleted bench."</p>
        <shortcuts.Sheet commands={commands.all}/>
      </div>
    </div>
    <footer><button class="primary" on.click={on.close()}>"Close"</button></footer>
  </dialog.Dialog>
}

view Rules() {
  <h3>"What always holds"</h3>
  <ul>
    <li>"No output depends on an event that comes later."</li>
    <li>"Every output leads back to at least one input."</li>
    <li>"Every dropped event names the step that dropped it."</li>
    <li>"A finished stream never emits again."</li>
  </ul>
  <h3>"The order within a tick"</h3>
  <p>
    "Rows take their turns from top to bottom. A track sends its events in the order that they were placed. In a step:"
  </p>
  <ol>
    <li>"Timers that are due fire, oldest first."</li>
    <li>"Events from its first source arrive."</li>
    <li>"Events from its second source arrive."</li>
    <li>"It finishes, if its work is over."</li>
  </ol>
  <h3>"The output"</h3>
  <p>
    "Every row that no step reads is an output. The board, an event's fate and the export stop at the end of the timeline, and say what's still waiting there."
  </p>
  <p>
    "The bands that show how far an event can slide look further. They let time run on until no timer is left, so a value that's only late isn't lost."
  </p>
}

view Timeout() {
  <h3>"Give up after a silence"</h3>
  <p>
    <code>"timeout(keys, 6)"</code>
    " passes each event straight on. Its wait starts at tick 0, and again with each event. When that runs out, it sends “timeout” and finishes, and drops whatever arrives in that tick or later. If nothing has come by then, it finishes without sending anything. If its source finishes first, so does the step."
  </p>
}

view Milliseconds() {
  <h3>"Milliseconds"</h3>
  <p>
    "Give a bench a tick length in Details, or by the recipe line " <code>"tick 50ms"</code>
    ". A recipe can then give an event or an end an exact time, as in " <code>"ca@290ms"</code>
    ", and a setting as " <code>"300ms"</code> ", if that's 1 to 30 whole ticks."
  </p>
  <p>
    "An exact time sits on the nearest tick, with halves going up, and is kept until you move it to another. Whatever has none counts as on its tick, but a track never ends before its last event."
  </p>
  <p>
    "Changing the tick length keeps every time and setting in milliseconds, or is refused if that breaks a limit. Giving the first one, or removing it, changes no tick, and removing it forgets the exact times."
  </p>
  <p>"With a tick length, Record runs in real time and keeps each key's exact time."</p>
  <h3>"Paste a log"</h3>
  <p>
    "Each line has a time in milliseconds, a track's name and a value of up to 12 characters, as in "
    <code>"290 keys ca"</code> ". The value " <code>"|"</code>
    " ends the track. Fractions are dropped, and the earliest time becomes 0."
  </p>
  <p>
    "The log replaces what's on each track that it names, and a new name adds a track. The timeline grows until no timer is left, up to 120 ticks. One Undo takes it all back, and a log that's refused changes nothing."
  </p>
}

view Rounding() {
  <h3>"When rounding matters"</h3>
  <p>
    "The board, the fates and the bands go by ticks. With a tick length, the bench is also played at its exact times, by the same rules with ticks of 1 ms. For this, time runs on in both until no timer is left."
  </p>
  <p>
    "An input's result is which outputs it reaches and which steps drop it, counting whatever is made from it, but not a “timeout” that follows it. A warning under the board, and in the exports, names each input whose result differs, and each output whose values or their order differ."
  </p>
}
