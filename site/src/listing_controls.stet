// The controls that add, reword and remove a cause or an inspection.
import calls
import icons { Icon }
import widgets/dialog
import widgets/menus
import ../../share/terms { Kind }
import ../../src/listings { Item }
import ./wording_form { NewWordingDialog, RewordDialog, Subject }

table subject(kind: Kind) -> Subject {
  :cause      => :cause
  :inspection => :inspection
}

pub view AddButton(id: Str, kind: Kind) {
  var is_adding = false

  <button class="primary" on.click={@is_adding = true}>
    <Icon name={icons.plus}/>"Add {kind.name}"
  </button>
  if @is_adding {
    <NewWordingDialog
      heading="New {kind.name}"
      subject={subject(kind)}
      submit="Add to the list"
      on.add={
        await Server.listings.add(id, kind, value)
        @is_adding = false
      }
      on.close={@is_adding = false}
    />
  }
}

pub view ChangeMenu(id: Str, item: Item, may_remove: Bool) {
  live label = item.kind.label(item.number)
  live decision = calls.deciding_on(item)
  var is_rewording = false

  action remove() {
    skip if running

    if await dialog.confirm(
      "Remove {@label}?",
      item.wording.title,
      accept: "Remove",
      is_destructive: true,
    ) {
      await Server.listings.remove(id, @decision.seen)
    }
  }

  <menus.Menu class="ghost icon small" aria-label="Change {@label}">
    view label() { <Icon name={icons.ellipsis}/> }
    <menus.MenuItem on.click={@is_rewording = true}>"Reword"</menus.MenuItem>
    if may_remove {
      <menus.MenuItem on.click={remove()}>"Remove…"</menus.MenuItem>
    }
  </menus.Menu>
  if @is_rewording {
    <RewordDialog
      heading="Reword {@label}"
      subject={subject(item.kind)}
      wording={item.wording}
      on.save={_ = await Server.listings.reword(id, item.kind, item.number, value)}
      on.close={@is_rewording = false}
    />
  }
}
