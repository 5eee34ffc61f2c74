// What an inspection comes after and what comes after it, with the chair's controls for those
// links.
import icons { Icon }
import ../../share/terms { Kind }
import ../../src/matrix { Inspection, Matrix }
import ../../src/order
import ./names { InspectionLink, Tag }
import ./stage_badges { StageBadge }

pub view OrderSection(id: Str, matrix: Matrix, inspection: Inspection, may_lead: Bool) {
  live number = inspection.number
  live earlier = matrix.inspections.filter(it => inspection.comes_after.has(it.number))
  live later = matrix.inspections.filter(it => it.comes_after.has(@number))
  live others = matrix.inspections.filter(
    it => it.number != @number and not inspection.comes_after.has(it.number)
  )

  <div class="columns">
    <section class="earlier">
      <h2>"It comes after"</h2>
      <Linked
        id={id}
        inspections={@earlier}
        may_lead={may_lead}
        on.unlink={await Server.order.unlink(id, @number, value)}
      />
      if may_lead and inspection.stage is :pending and not @others.is_empty() {
        <LinkForm id={id} later={@number} choices={@others}/>
      }
    </section>
    <section class="later">
      <h2>"What comes after it"</h2>
      <Linked
        id={id}
        inspections={@later}
        may_lead={may_lead}
        on.unlink={await Server.order.unlink(id, value, @number)}
      />
    </section>
  </div>
}

view Linked(id: Str, inspections: List<Inspection>, may_lead: Bool, on.unlink: Int) {
  if inspections.is_empty() { <p class="muted">"No other inspection."</p> }
  <ul class="list">
    for other in inspections {
      <li>
        <div>
          <span class="subject">
            <Tag item={other.listed.item}/>
            <InspectionLink id={id} inspection={other}/>
          </span>
        </div>
        <StageBadge inspection={other}/>
        if may_lead {
          <button
            class="ghost icon small"
            aria-label="Take away the link with {Kind.inspection.label(other.number)}"
            on.click={await on.unlink(other.number)}
          >
            <Icon name={icons.unlink}/>
          </button>
        }
      </li>
    }
  </ul>
}

view LinkForm(id: Str, later: Int, choices: List<Inspection>) {
  <form
    on.submit={
      await Server.order.link(id, later, form)
      form.reset()
    }
  >
    <div class="choice">
      <select name="earlier" aria-label="Inspection to put it after" required>
        <option value="">"Choose an inspection"</option>
        for other in choices {
          <option value="{other.number}">
            "{Kind.inspection.label(other.number)} {other.listed.item.wording.title}"
          </option>
        }
      </select>
      <button>"Put it after"</button>
    </div>
  </form>
}
