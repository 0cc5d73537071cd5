// The dialog for correcting who owes an item, for giving it a due date or a remark, for choosing
// what it's waiting on, and for settling it outside the thread.
import time { Date }
import unicode
import widgets/combobox
import widgets/dialog
import ../rules/item { Item, Terms }
import ../rules/wording
import ../state/calendar
import ../state/desk

live people = desk.thread.people()

// A name that's typed in another case mustn't split one person's debts in two.
fn usual_spelling(typed: Str) -> Text {
  name = unicode.trim(typed)
  @people.first_where(person => unicode.equals_no_case(person, name)) else name
}

pub view TermsDialog(item: Item, on.close) {
  var draft = item.terms
  var settled_outside = item.settled_outside
  var chosen_ids = desk.marks.awaited_by(item.id).map(other => other.id)
  live circular = desk.marks.waits.leading_to(item.id)

  // Undo or another tab may change the marks while this is open.
  live waits_on = @chosen_ids.filter(id => desk.marks.items.has(id) and not @circular.has(id))
  live objection: Text? = if @settled_outside is some(day) {
    wording.objection(desk.thread, item, day, calendar.today)
  } else {
    none
  }

  fn save() {
    if @objection is not none {
      Window.focus("settled-outside")
      return
    }

    terms = Terms {
      owed_by: usual_spelling(@draft.owed_by),
      owed_to: usual_spelling(@draft.owed_to),
      due: @draft.due,
      remark: unicode.trim(@draft.remark),
    }

    desk.set_details(item.id, terms, @waits_on, @settled_outside)
    on.close()
  }

  <dialog.AlertDialog aria-label="Details of {item.tag()}" on.close={on.close()}>
    <form on.submit={save()}>
      <h2>"{item.tag()}: {desk.thread.text(item.passage)}"</h2>
      <NameField label="Owed by" name={edit @draft.owed_by}/>
      <NameField label="Owed to" name={edit @draft.owed_to}/>
      <label>"Due date" <input type="date" value={edit @draft.due}/></label>
      <WaitsField
        item={item}
        chosen={@waits_on}
        circular={@circular}
        on.change={@chosen_ids = value}
      />
      <SettledField day={edit @settled_outside} objection={@objection}/>
      <label>"Remark for the note" <input value={edit @draft.remark}/></label>
      <footer>
        <button type="button" on.click={on.close()}>"Cancel"</button>
        <button class="primary" disabled={@draft.owed_by.is_blank() or @draft.owed_to.is_blank()}>
          "Save"
        </button>
      </footer>
    </form>
  </dialog.AlertDialog>
}

view NameField(label: Str, edit name: Text) {
  <label>
    {label}
    <combobox.Combobox
      text={@name}
      options={@people}
      on.input={@name = value}
      on.pick={@name = value}
    >
      view row(person) { {person} }
    </combobox.Combobox>
  </label>
}

view SettledField(edit day: Date?, objection: Text?) {
  <div class="settled-field">
    <label for="settled-outside">"Settled outside the thread on"</label>
    <input
      id="settled-outside"
      type="date"
      aria-describedby="settled-hint"
      aria-invalid={objection is not none}
      value={edit @day}
    />
    if objection is some(why) {
      <small id="settled-hint" class="danger" role="alert">{why}</small>
    } else {
      <small id="settled-hint" class="muted">"Say how in the remark, such as by phone."</small>
    }
  </div>
}

fn as_option(item: Item) -> combobox.Option {
  combobox.Option { value: "{item.id}", label: "{item.tag()} {desk.thread.text(item.passage)}" }
}

fn id_of(option: combobox.Option) -> Int {
  option.value.to_int() else panic("an option's value is an item's id")
}

const no_circles = "No item may wait on itself, directly or through others."

// `circular` has the items that can't be chosen, since they lead back to this one.
view WaitsField(item: Item, chosen: [Int], circular: Set<Int>, on.change: List<Int>) {
  var search = ""
  live options = desk.items
    .filter(other => not circular.has(other.id))
    .map(as_option)
    .filter(option => unicode.lower(option.label).contains(unicode.lower(unicode.trim(@search))))
  live waiters = desk.items
    .filter(other => other.id != item.id and circular.has(other.id))
    .map(other => other.tag())
  live why_not: Text = if @waiters.is_empty() {
    ""
  } else {
    " So {item.tag()} can't wait on what already waits on it: {@waiters.join(", ")}."
  }

  // Beside a chosen item, there may be room for only part of it.
  live prompt: Text? = if chosen.is_empty() { "Choose other items" } else { none }

  <div class="waits">
    <label for="waits-on">"Waiting on"</label>
    <combobox.MultiSelect
      id="waits-on"
      aria-describedby="waits-hint"
      placeholder={@prompt}
      chosen={desk.items.filter(other => chosen.has(other.id)).map(as_option)}
      options={@options}
      no_options="Nothing to choose. {no_circles}{@why_not}"
      on.search={@search = value}
      on.change={on.change(value.map(id_of))}
    >
      view row(option) {
        other = desk.marks.items.get(id_of(option)) else return
        <span class="choice">
          {option.label}
          <small class="muted">
            if other.is_open() { "{other.terms.owed_by} owes it" } else { {other.kind.settled} }
          </small>
        </span>
      }
    </combobox.MultiSelect>
    <small id="waits-hint" class="muted">"{no_circles}{@why_not}"</small>
  </div>
}
