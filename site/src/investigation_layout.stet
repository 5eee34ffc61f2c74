// The title and the links that go around each of an investigation's screens.
import router
import ../../src/investigations
import ./layout { Shell }

pub view InvestigationLayout(id: Text, children: view()) at "/investigations/{id}" in Shell {
  live heading = await Server.investigations.heading(id)

  <title>{@heading.wording.title}</title>
  <header class="investigation">
    <div class="row">
      <h1>{@heading.wording.title}</h1>
      if @heading.is_concluded { <span class="badge success">"Concluded"</span> }
    </div>
    <nav aria-label="Investigation">
      <SectionLink section="" href="/investigations/{id}">"Overview"</SectionLink>
      <SectionLink section="causes" href="/investigations/{id}/causes">"Causes"</SectionLink>
      <SectionLink section="inspections" href="/investigations/{id}/inspections">
        "Inspections"
      </SectionLink>
      <SectionLink section="predictions" href="/investigations/{id}/predictions">
        "Predictions"
      </SectionLink>
      <SectionLink section="board" href="/investigations/{id}/board">"Board"</SectionLink>
      <SectionLink section="record" href="/investigations/{id}/record">"Record"</SectionLink>
    </nav>
  </header>
  children()
}

view SectionLink(section: Str, children: view(), ...a) {
  live is_current = (router.segments().get(2) else "") == section

  <a aria-current={if @is_current { "page" }} ...>
    children()
  </a>
}
