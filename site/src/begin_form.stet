// The chair's button for beginning an inspection.
import calls
import icons { Icon }
import ../../src/beginnings { Preview }
import ../../src/matrix { Inspection }
import ./form_dialog { FormDialog }
import ./outcomes { Consequences, LockWarning }

pub view BeginButton(id: Str, inspection: Inspection) {
  var is_open = false

  <button class="primary" on.click={@is_open = true}><Icon name={icons.play}/>"Begin"</button>
  if @is_open {
    <FormDialog label="Begin inspection" form_id="beginning" on.close={@is_open = false}>
      <BeginForm id={id} inspection={inspection} on.cancel={@is_open = false}/>
    </FormDialog>
  }
}

// This is a view of its own so that only a change while it's open stops the chair's press.
view BeginForm(id: Str, inspection: Inspection, on.cancel) {
  live item = inspection.listed.item
  live decision = calls.deciding_on(Preview {
    item: @item,
    split: inspection.split,
    missing_votes: inspection.missing_votes,
  })

  <h2>{@item.wording.title}</h2>
  if not @item.wording.detail.is_blank() { <p class="prose muted">{@item.wording.detail}</p> }
  <form id="beginning" on.submit={await Server.beginnings.begin(id, @decision.seen)}>
    <Consequences inspection={inspection}/>
    <LockWarning missing={inspection.missing_votes}/>
    <footer>
      <button type="button" on.click={on.cancel()}>"Cancel"</button>
      <button class="primary">"Begin it and lock the votes"</button>
    </footer>
  </form>
}
