// The list of what's still owed, grouped by who owes it to whom.
import avatar { Avatar }
import icons { Icon }
import ../rules/item { Item }
import ../rules/passage { Passage }
import ../rules/standing
import ../rules/wording
import ../state/attention
import ../state/calendar
import ../state/desk

pub view Owed() {
  live debts = standing.debts(desk.marks)
  live settled = standing.settled(desk.marks)

  <div class="owed" tabindex="-1">
    if desk.left_out_count > 0 {
      <p class="alert warning">
        {desk.left_out_count.with_noun("saved mark or link", "saved marks or links")}
        " couldn't be placed in this thread as it's now read. Check that nothing is missing: "
        "your next change is saved without what was left out."
      </p>
    }
    if desk.items.is_empty() {
      <p class="empty">
        <Icon name={icons.highlighter}/>
        "Nothing is marked yet. Click a sentence in the thread to mark it as a question or a promise."
      </p>
    } else {
      <Figures/>
      if @debts.is_empty() {
        <p class="alert success">"Everything that you've marked is settled."</p>
      }
    }
    if not desk.unreviewed.is_empty() {
      <div class="cues">
        <p>
          <b>{desk.unreviewed.size.with_noun("sentence", "sentences")}</b>
          " may ask or promise something."
        </p>
        <button class="primary small" on.click={attention.review_next_cue()}>"Review next"</button>
      </div>
    }
    for debt in @debts key (debt.owed_by, debt.owed_to) {
      <section class="debt">
        <h2>
          <Avatar name={debt.owed_by} aria-hidden="true"/>
          <span class="parties">{debt.owed_by} <i>" owes "</i> {debt.owed_to}</span>
        </h2>
        <ul>
          for item in debt.items { <ItemCard item={item}/> }
        </ul>
      </section>
    }
    if not @settled.is_empty() {
      <section class="settled">
        <h2><Icon name={icons.check_check}/>"Settled"</h2>
        <ul>
          for item in @settled { <ItemCard item={item}/> }
        </ul>
      </section>
    }
  </div>
}

view Figures() {
  live open = desk.items.filter(item => item.is_open())
  live longest =
    @open.filter_map(item => standing.days_waited(desk.thread, item, calendar.today)).max()

  <dl>
    <div><dt>"Still owed"</dt><dd>{@open.size}</dd></div>
    <div><dt>"Longest wait"</dt><dd>{@longest?.with_noun("day", "days") else "–"}</dd></div>
    <div><dt>"Settled"</dt><dd>{desk.items.size - @open.size}</dd></div>
  </dl>
}

view ItemCard(item: Item) {
  live quoted = desk.thread.times_quoted(item.passage)
  live is_ready = standing.is_ready(desk.marks, item)

  <li id="item-{item.id}" class="item {item.kind.name}" class.ready={@is_ready}>
    <header>
      <span class="tag">{item.tag()}</span>
      <b class="wait">{wording.wait(desk.thread, item, calendar.today)}</b>
      <button
        class="ghost icon small"
        aria-label="Edit {item.tag()}"
        data-tip="Who owes it, by when, what it's waiting on, and if it was settled elsewhere"
        on.click={attention.open(:terms(item.id))}
      >
        <Icon name={icons.pencil}/>
      </button>
      <button
        class="ghost icon small"
        aria-label="Unmark {item.tag()}"
        data-tip="Unmark"
        on.click={desk.unmark(item.id)}
      >
        <Icon name={icons.trash_2}/>
      </button>
    </header>
    <button class="plain words" on.click={attention.go_to(item.passage)}>
      {desk.thread.text(item.passage)}
    </button>
    <small class="source">
      "{item.kind.made} {wording.citation(desk.thread, item.passage)}"
      if @quoted > 0 {
        " · quoted in {@quoted.with_noun("later message", "later messages")}"
      }
    </small>
    if @is_ready { <b class="badge success">"Ready to follow up"</b> }
    if item.is_open() and wording.deadline(item, calendar.today) is some(deadline) {
      <span class="badge" class.danger={standing.days_overdue(item, calendar.today) is not none}>
        {deadline}
      </span>
    }
    if not item.terms.remark.is_empty() { <p class="remark">{item.terms.remark}</p> }
    for answer in standing.answers_in_order(item) key answer.passage {
      <div class="answer" class.partial={answer.extent == :partly}>
        <LinkedWords
          item={item}
          passage={answer.passage}
          caption={wording.credit(desk.thread, item, answer)}
        />
      </div>
    }
    if wording.outside_credit(item) is some(line) {
      <p class="answer outside"><small>{line}</small></p>
    }
    for reminder in standing.reminders_in_order(item) key reminder {
      <div class="reminder">
        <LinkedWords
          item={item}
          passage={reminder}
          caption="Chased {wording.byline(desk.thread, reminder)}"
        />
      </div>
    }
    if item.is_open() {
      for other in desk.marks.awaited_by(item.id) {
        <button
          class="plain waiting"
          class.over={not other.is_open()}
          on.click={attention.go_to(other.passage)}
        >
          <Icon name={if other.is_open() { icons.hourglass } else { icons.check }}/>
          {wording.waiting_on(desk.thread, other)}
        </button>
      }
    }
  </li>
}

view LinkedWords(item: Item, passage: Passage, caption: Str) {
  words = desk.thread.text(passage)

  <button class="plain" on.click={attention.go_to(passage)}>
    <small>{caption}</small>
    <span class="words">{words}</span>
  </button>
  <button
    class="ghost icon small"
    aria-label="Unlink “{words}” from {item.tag()}"
    data-tip="Unlink"
    on.click={desk.unlink(item.id, passage)}
  >
    <Icon name={icons.unlink}/>
  </button>
}
