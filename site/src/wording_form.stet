// The dialogs for writing down an investigation, a cause or an inspection.
import calls { Edit }
import editing { Draft }
import ../../src/rows { Wording }
import ./form_dialog { FormDialog }
import ./layout { Field }

pub table Subject | title_label: Str | example: Str                                 | detail_label: Str {
  investigation   | "What failed"    | "Main gearbox 0417, chip light at 212 hours" | "What's known so far"
  cause           | "Possible cause" | "Oil starvation at the input pinion"         | "How it would have happened"
  inspection      | "Inspection"     | "Flow-test the oil jets"                     | "What counts as a positive finding"
}

pub view NewWordingDialog(heading: Str, subject: Subject, submit: Str, on.add: Wording, on.close) {
  <FormDialog label={heading} form_id="new-wording" on.close={on.close()}>
    <h2>{heading}</h2>
    <form id="new-wording" on.submit={await on.add(form)}>
      <Field
        label={subject.title_label}
        name="title"
        placeholder={subject.example}
        required
        autofocus
        autocomplete="off"
      />
      <div><label>{subject.detail_label} <textarea name="detail" rows="4"></textarea></label></div>
      <footer>
        <button type="button" on.click={on.close()}>"Cancel"</button>
        <button class="primary">{submit}</button>
      </footer>
    </form>
  </FormDialog>
}

pub view RewordDialog(
  heading: Str,
  subject: Subject,
  wording: Wording,
  on.save: Edit<Wording>,
  on.close,
) {
  var draft = Draft.of(wording)

  <FormDialog label={heading} form_id="rewording" on.close={on.close()}>
    <h2>{heading}</h2>
    <form
      id="rewording"
      edits={edit @draft}
      key={subject}
      on.submit={
        await on.save(form)
        await on.close()
      }
    >
      <Field
        label={subject.title_label}
        value={edit @draft.title}
        required
        autofocus
        autocomplete="off"
      />
      <div>
        <label>
          {subject.detail_label} <textarea value={edit @draft.detail} rows="4"></textarea>
        </label>
      </div>
      <footer>
        <button type="button" on.click={on.close()}>"Cancel"</button>
        <button class="primary">"Save"</button>
      </footer>
    </form>
  </FormDialog>
}
