// Where an investigation stands.
import ../../src/investigations { Heading }
import ../../src/matrix
import ./investigation_layout { InvestigationLayout }
import ./next_inspection { NextInspection }
import ./wording_form { RewordDialog }

view OverviewScreen(id: Text) at "/investigations/{id}" in InvestigationLayout {
  live heading = await Server.investigations.heading(id)
  live matrix = await Server.matrix.get(id)

  <NextInspection id={id} matrix={@matrix}/>
  <Description id={id} heading={@heading}/>
}

view Description(id: Str, heading: Heading) {
  var is_editing = false

  <section>
    <header>
      <h2>"The failure"</h2>
      if heading.may_lead {
        <button class="ghost small" on.click={@is_editing = true}>"Edit description"</button>
      }
    </header>
    if heading.wording.detail.is_blank() {
      <p class="muted">"The chair hasn't described the failure yet."</p>
    } else {
      <p class="prose">{heading.wording.detail}</p>
    }
    if @is_editing {
      <RewordDialog
        heading="Edit description"
        subject={:investigation}
        wording={heading.wording}
        on.save={_ = await Server.investigations.describe(id, value)}
        on.close={@is_editing = false}
      />
    }
  </section>
}
