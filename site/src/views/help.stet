// The legend under the board, and the dialog that states the bench's rules.
import icons { Icon }
import widgets/dialog
import widgets/shortcuts
import ../state/commands

pub view Legend() {
  <div class="legend color-0">
    <p>"Drag an event on an input track, or click the track to add one."</p>
    <ul aria-label="Legend">
      <li><span class="marble" aria-hidden="true">"a"</span>"event"</li>
      <li><span class="marble vanished" aria-hidden="true">"a"</span>"lost further down"</li>
      <li><span class="bar"></span>"timer"</li>
      <li><span class="cross"><Icon name={icons.x}/></span>"dropped here"</li>
      <li><span class="finish"></span>"stream finishes"</li>
    </ul>
  </div>
}

pub view HelpDialog(on.close) {
  <dialog.Dialog class="wide-dialog help" aria-label="How the bench works" on.close={on.close()}>
    <h2>"How the bench works"</h2>
    <div class="columns">
      <div><Rules/></div>
      <div>
        <h3>"Keys"</h3>
        <p>"The arrow keys move the event that has the focus, by five ticks with Shift."</p>
        <p>"F8 goes to a notice's button, such as the one that puts back a deleted bench."</p>
        <shortcuts.Sheet commands={commands.all}/>
      </div>
    </div>
    <footer><button class="primary" on.click={on.close()}>"Close"</button></footer>
  </dialog.Dialog>
}

view Rules() {
  <h3>"What always holds"</h3>
  <ul>
    <li>"No output depends on an event that comes later."</li>
    <li>"Every dropped event names the step that dropped it."</li>
    <li>"A finished stream never emits again."</li>
  </ul>
  <h3>"The order within a tick"</h3>
  <p>
    "Rows take their turns from top to bottom. A track sends its events in the order that they were placed. In a step:"
  </p>
  <ol>
    <li>"Timers that are due fire, oldest first."</li>
    <li>"Events from its first source arrive."</li>
    <li>"Events from its second source arrive."</li>
    <li>"It finishes, if its work is over."</li>
  </ol>
  <h3>"The output"</h3>
  <p>
    "Every row that no step reads is an output. The board, an event's fate and the export stop at the end of the timeline, and say what's still waiting there."
  </p>
  <p>
    "The bands that show how far an event can slide look further. They let time run on until no timer is left, so a value that's only late isn't lost."
  </p>
}
