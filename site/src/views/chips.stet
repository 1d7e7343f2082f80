// Small pieces that stand for an event wherever it's mentioned.
import ../rules/event { EventId }
import ../state/document
import ../state/selection

// Pressing it selects the event.
pub view EventChip(id: EventId) {
  marble = document.marble(id) else return

  <button
    class="plain chip color-{marble.color}"
    aria-label="Select {marble.label} from {document.name(id.row)} at tick {id.tick}"
    on.click={selection.select_event(id)}
  >
    {marble.label}
  </button>
}
