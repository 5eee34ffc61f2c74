// How a cause or an inspection is named on a screen.
import ../../src/listings { Item }
import ../../src/matrix { Cause, Inspection }

// A short name, such as C3.
pub view Tag(item: Item) { <span class="tag">{item.kind.label(item.number)}</span> }

// Its title is struck out once it's ruled out.
pub view CauseName(cause: Cause) {
  <div class="subject" class.ruled-out={not cause.survives}>
    <Tag item={cause.listed.item}/><span>{cause.listed.item.wording.title}</span>
  </div>
}

// An inspection's title, as a link to its screen. Any children go inside it, before the title.
pub view InspectionLink(id: Str, inspection: Inspection, children: view(), ...a) {
  <a href="/investigations/{id}/inspections/{inspection.number}" ...>
    children()
    {inspection.listed.item.wording.title}
  </a>
}
