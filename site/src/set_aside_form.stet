// The chair's button for setting an inspection aside.
import calls
import ../../src/listings { Item }
import ../../src/set_aside
import ./form_dialog { FormDialog }

pub view SetAside(id: Str, item: Item) {
  live decision = calls.deciding_on(item)
  var is_open = false

  <button class="ghost" on.click={@is_open = true}>"Set aside"</button>
  if @is_open {
    <FormDialog label="Set aside" form_id="setting-aside" on.close={@is_open = false}>
      <h2>"Set this inspection aside"</h2>
      <p class="muted">
        "It will take no votes and won't be recommended, until you bring it back."
      </p>
      <form id="setting-aside" on.submit={await Server.set_aside.add(id, @decision.seen, form)}>
        <div>
          <label>
            "Why it won't be made" <textarea name="reason" rows="3" required></textarea>
          </label>
        </div>
        <footer>
          <button type="button" on.click={@is_open = false}>"Cancel"</button>
          <button class="primary">"Set it aside"</button>
        </footer>
      </form>
    </FormDialog>
  }
}
