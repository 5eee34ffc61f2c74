// The causes that the board has listed.
import ../../src/investigations
import ../../src/listings
import ./investigation_layout { InvestigationLayout }
import ./listing_controls { AddButton, ChangeMenu, Tag }

view CausesScreen(id: Text) at "/investigations/{id}/causes" in InvestigationLayout {
  live heading = await Server.investigations.heading(id)
  live causes = await Server.listings.list(id, :cause)

  <header>
    <h2>"Causes"</h2>
    if @heading.may_contribute { <AddButton id={id} kind={:cause}/> }
  </header>
  if @causes.is_empty() { <p class="empty">"No causes have been listed yet."</p> }
  <ul class="list">
    for listed in @causes key listed.item.number {
      <li>
        <h3><Tag item={listed.item}/>" {listed.item.wording.title}"</h3>
        if listed.may_change { <ChangeMenu id={id} item={listed.item}/> }
      </li>
    }
  </ul>
}
