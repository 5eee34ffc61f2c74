// The dialog for writing down an investigation, a cause or an inspection.
import widgets/dialog
import ../../src/rows { Wording }
import ./layout { Field }

pub table Subject | title_label: Str | example: Str                                 | detail_label: Str {
  investigation   | "What failed"    | "Main gearbox 0417, chip light at 212 hours" | "What's known so far"
}

pub view NewWordingDialog(heading: Str, subject: Subject, submit: Str, on.add: Wording, on.close) {
  <dialog.Dialog aria-label={heading} on.close={on.close()}>
    <h2>{heading}</h2>
    <form on.submit={await on.add(form)}>
      <Field
        label={subject.title_label}
        name="title"
        placeholder={subject.example}
        required
        autofocus
        autocomplete="off"
      />
      <div><label>{subject.detail_label} <textarea name="detail" rows="4"></textarea></label></div>
      <footer>
        <button type="button" on.click={on.close()}>"Cancel"</button>
        <button class="primary">{submit}</button>
      </footer>
    </form>
  </dialog.Dialog>
}
