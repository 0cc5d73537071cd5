// The dialog for correcting who owes an item, and for giving it a due date or a remark.
import unicode
import widgets/combobox
import widgets/dialog
import ../rules/item { Item, Terms }
import ../state/desk

live people = desk.thread.people()

// A name that's typed in another case mustn't split one person's debts in two.
fn usual_spelling(typed: Str) -> Text {
  name = unicode.trim(typed)
  @people.first_where(person => unicode.equals_no_case(person, name)) else name
}

pub view TermsDialog(item: Item, on.close) {
  var draft = item.terms

  fn save() {
    terms = Terms {
      owed_by: usual_spelling(@draft.owed_by),
      owed_to: usual_spelling(@draft.owed_to),
      due: @draft.due,
      remark: unicode.trim(@draft.remark),
    }

    desk.set_terms(item.id, terms)
    on.close()
  }

  <dialog.AlertDialog aria-label="Details of {item.tag()}" on.close={on.close()}>
    <form on.submit={save()}>
      <h2>"{item.tag()}: {desk.thread.text(item.passage)}"</h2>
      <NameField label="Owed by" name={edit @draft.owed_by}/>
      <NameField label="Owed to" name={edit @draft.owed_to}/>
      <label>"Due date" <input type="date" value={edit @draft.due}/></label>
      <label>"Remark for the note" <input value={edit @draft.remark}/></label>
      <footer>
        <button type="button" on.click={on.close()}>"Cancel"</button>
        <button class="primary" disabled={@draft.owed_by.is_blank() or @draft.owed_to.is_blank()}>
          "Save"
        </button>
      </footer>
    </form>
  </dialog.AlertDialog>
}

view NameField(label: Str, edit name: Text) {
  <label>
    {label}
    <combobox.Combobox
      text={@name}
      options={@people}
      on.input={@name = value}
      on.pick={@name = value}
    >
      view row(person) { {person} }
    </combobox.Combobox>
  </label>
}
