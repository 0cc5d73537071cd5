// The thread, as a column of messages.
import avatar { Avatar }
import browser
import icons { Icon }
import time
import ../rules/layout { Section }
import ../rules/message { Message }
import ../rules/wording
import ../state/attention
import ../state/desk
import ../state/dragging
import ./overview { Overview }
import ./picker { Picker }
import ./sentence { SentenceText }

pub view Reading() {
  <div class="column">
    <Overview/>
    <div class="reading" on.mount={dragging.follow_selection(element)}>
      <div class="hint">
        "Click a sentence, or drag over any words, to mark a question, a promise, an answer or a reminder."
      </div>
      for number, message in desk.thread.messages key number {
        <Email number={number} message={message}/>
      }
    </div>
  </div>
  if attention.selected is some(selected) { <Picker key={selected} selected={selected}/> }
}

fn sent_text(sent: Moment) -> Text {
  clock = time.time_of_day(sent)
  day = wording.long_date(time.date(sent))

  // A date that came with no time is read as midnight.
  if clock.ms_since_midnight() == 0 { return day }
  "{day}, {clock.hour.zero_pad(2)}:{clock.minute.zero_pad(2)}"
}

view Email(number: Size, message: Message) {
  live sections = layout.sections(desk.thread, number)

  <article id="message-{number}" aria-label="Message {number + 1}">
    <header>
      <Avatar name={message.sender}/>
      <h2>
        {message.sender}
        if not message.to.is_empty() { <span class="muted">" to {message.to.join(", ")}"</span> }
      </h2>
      if message.is_recovered { <span class="badge">"Recovered from a quotation"</span> }
      <small>"{message.sent.map(sent_text) else "No date"} · #{number + 1}"</small>
    </header>
    for i, section in @sections key i {
      // A lone "Maya wrote:" takes no more room than its button would.
      if section.is_folded and (section.line_count > 0 or section.paragraphs.size > 1) {
        <Fold section={section}/>
      } else {
        <Paragraphs section={section}/>
      }
    }
  </article>
}

view Fold(section: Section) {
  var is_open = false
  live originals = section.sentences().map(sentence => desk.thread.original_of(sentence.passage))
  live still_open = desk.items
    .filter(item => item.is_open() and @originals.any(original => original.overlaps(item.passage)))
    .map(item => item.tag())

  <button class="plain fold" aria-expanded={@is_open} on.click={@is_open = not @is_open}>
    <Icon name={if @is_open { icons.chevron_down } else { icons.chevron_right }}/>
    if section.line_count == 0 {
      "Quoted headers"
    } else {
      {section.line_count.with_noun("quoted line", "quoted lines")}
    }
    if not @still_open.is_empty() {
      <span class="repeats">"· repeats {@still_open.join(", ")}, still open"</span>
    }
  </button>
  if @is_open { <Paragraphs section={section}/> }
}

// Deeper quoting than this would leave no room for the text.
const most_bars = 6

view Paragraphs(section: Section) {
  for i, paragraph in section.paragraphs key i {
    <p
      class.heading={paragraph.heading is not none}
      style.--depth={min(paragraph.depth, most_bars)}
    >
      {paragraph.heading else ""}
      for j, sentence in paragraph.sentences key j {
        if sentence.starts_line { <br/> } else if j > 0 { " " }
        <SentenceText sentence={sentence.passage}/>
      }
    </p>
  }
}
