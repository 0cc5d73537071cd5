// The first screen: a place to paste a thread, and the threads that are already here.
import icons { Icon }
import locale
import widgets/dialog
import ../rules/saved { SavedThread }
import ../state/library
import ./paste_form { PasteForm }

pub view Start() {
  <main>
    <header>
      <p class="name"><Icon name={icons.highlighter}/>"Still Owed"</p>
      <h1>"Twenty emails later, " <mark class="question">"who still owes an answer?"</mark></h1>
      <ol>
        <li>
          <b>"Paste the thread."</b> " It's split into messages, and repeated quotations fold away."
        </li>
        <li>
          <b>"Highlight"</b> " its " <mark class="question">"questions"</mark> " and "
          <mark class="promise">"promises"</mark>
          ", and link each to its "
          <mark class="answer">"answers"</mark> "."
        </li>
        <li><b>"Hand it over"</b> " with a note of who owes what to whom, and for how long."</li>
      </ol>
      <button class="example" on.click={library.start_example()}>
        "Try it on an example" <Icon name={icons.arrow_right}/>
      </button>
    </header>
    <div class="stack">
      if not library.open_id.is_empty() {
        <p class="alert warning">"That thread isn't saved in this browser."</p>
      }
      <div class="card">
        <PasteForm label="Email thread" submit_label="Untangle it" on.done={library.start(value)}/>
      </div>
      <p class="muted private">
        <Icon name={icons.lock}/>"Your mail stays in this browser. Nothing is uploaded."
      </p>
    </div>
    if not library.newest_first.is_empty() {
      <section>
        <h2>"Your threads"</h2>
        <ul class="list" tabindex="-1">
          for (id, thread) in library.newest_first key id { <SavedRow id={id} thread={thread}/> }
        </ul>
      </section>
    }
  </main>
}

view SavedRow(id: Text, thread: SavedThread) {
  action delete() {
    skip if running

    detail = "Its mail and its marks will be removed from this browser for good."
    if await dialog.confirm(
      "Delete “{thread.title}”?",
      detail: detail,
      accept: "Delete",
      is_destructive: true,
    ) {
      library.remove(id)
    }
  }

  <li>
    <div>
      <a href="?thread={id}">{thread.title}</a>
      <small>"{thread.count_open()} still owed · pasted {locale.date_time(thread.created)}"</small>
    </div>
    <button class="ghost icon" aria-label="Delete {thread.title}" on.click={delete()}>
      <Icon name={icons.trash_2}/>
    </button>
  </li>
}
