// A menu of all the operations, by family.
import widgets/menus
import ../rules/step { Family, Operation }

pub view OperationMenu(children: view(), on.choose: Operation, ...button) {
  <menus.Menu popup_class="operations" ...>
    view label() { children() }
    <div class="families">
      for family in Family.all {
        <div role="group" aria-label={family.name}>
          <small aria-hidden="true">{family.name}</small>
          for operation in Operation.all.filter(it => it.family == family) {
            <menus.MenuItem aria-label={operation.label} on.click={on.choose(operation)}>
              {operation.label}
              <code>{operation.name}</code>
            </menus.MenuItem>
          }
        </div>
      }
    </div>
  </menus.Menu>
}
