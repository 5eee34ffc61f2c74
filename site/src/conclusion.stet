// How an investigation ends.
import calls
import locale
import widgets/dialog
import ../../src/conclusions { Concluded }
import ../../src/listings { Item }
import ../../src/matrix { Matrix }
import ./form_dialog { FormDialog }
import ./names { Tag }

fn survivors(matrix: Matrix) -> List<Item> {
  matrix.causes.filter(it => it.survives).map(it => it.listed.item)
}

pub view ConcludeButton(id: Str, matrix: Matrix) {
  live left = survivors(matrix)
  live decision = calls.deciding_on(@left)
  live is_held_up = matrix.inspections.any(it => it.stage is :under_way)
  var is_open = false

  <button class.primary={@left.size == 1} disabled={@is_held_up} on.click={@is_open = true}>
    "Conclude the investigation"
  </button>
  if @is_held_up {
    <p><small class="muted">"Not while an inspection is under way."</small></p>
  }
  if @is_open {
    <FormDialog label="Conclude" form_id="conclusion" on.close={@is_open = false}>
      <h2>"Conclude the investigation"</h2>
      <form id="conclusion" on.submit={await Server.conclusions.conclude(id, @decision.seen, form)}>
        <Survivors causes={@left}/>
        <div>
          <label>
            "The board's conclusion"
            <textarea name="summary" rows="5" required></textarea>
            <small>"Votes and findings stop here, unless you reopen it."</small>
          </label>
        </div>
        <footer>
          <button type="button" on.click={@is_open = false}>"Cancel"</button>
          <button class="primary">"Conclude"</button>
        </footer>
      </form>
    </FormDialog>
  }
}

pub view ConclusionCard(id: Str, matrix: Matrix, concluded: Concluded, may_reopen: Bool) {
  live decision = calls.deciding_on(concluded.at)

  action reopen() {
    skip if running

    if await dialog.confirm(
      "Reopen the investigation?",
      "This conclusion stays on the record.",
      accept: "Reopen it",
    ) {
      await Server.conclusions.reopen(id, @decision.seen)
    }
  }

  <section>
    <h2>"Conclusion"</h2>
    <div class="card stack conclusion">
      <Survivors causes={survivors(matrix)}/>
      <p class="prose">{concluded.summary}</p>
      <div class="row">
        <small class="muted">
          "Concluded by {concluded.author}, {locale.date_time(concluded.at)}"
        </small>
        if may_reopen {
          <button class="small end" on.click={reopen()}>"Reopen"</button>
        }
      </div>
    </div>
  </section>
}

view Survivors(causes: List<Item>) {
  <div class="survivors">
    <h3>
      match causes.size {
        0 => "No listed cause survives"
        1 => "One cause survives"
        else => "{causes.size} causes survive"
      }
    </h3>
    for cause in causes key cause.number {
      <p class="subject"><Tag item={cause}/><span>{cause.wording.title}</span></p>
    }
  </div>
}
