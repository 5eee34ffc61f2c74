// The inspections that the board has listed.
import ../../src/investigations
import ../../src/listings
import ./investigation_layout { InvestigationLayout }
import ./listing_controls { AddButton, ChangeMenu, Tag }

view InspectionsScreen(id: Text) at "/investigations/{id}/inspections" in InvestigationLayout {
  live heading = await Server.investigations.heading(id)
  live inspections = await Server.listings.list(id, :inspection)

  <header>
    <h2>"Inspections"</h2>
    if @heading.may_contribute { <AddButton id={id} kind={:inspection}/> }
  </header>
  if @inspections.is_empty() { <p class="empty">"No inspections have been listed yet."</p> }
  <ul class="list">
    for listed in @inspections key listed.item.number {
      <li>
        <a class="subject" href="/investigations/{id}/inspections/{listed.item.number}">
          <Tag item={listed.item}/>{listed.item.wording.title}
        </a>
        if listed.may_change { <ChangeMenu id={id} item={listed.item}/> }
      </li>
    }
  </ul>
}
