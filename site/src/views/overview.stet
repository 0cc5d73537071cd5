// The whole thread at a glance: a lane for each writer, a dot for each message, and a line from
// each question to its answers.
import ../state/desk

live writers =
  desk.thread.people().filter(name => desk.thread.messages.any(it => it.sender == name))

fn lane_of(message: Size) -> Int {
  @writers.find(desk.thread.messages[message].sender) else panic("every sender has a lane")
}

// In the drawing, each message's cell is two units square, with its dot in the middle. A line
// within one lane bows upward, to clear the dots that it passes.
fn curve(from: Size, to: Size) -> Text {
  (x1, y1, x2, y2) = (2 * from + 1, 2 * lane_of(from) + 1, 2 * to + 1, 2 * lane_of(to) + 1)
  middle = (x1 + x2) / 2
  if y1 == y2 { return "M{x1} {y1} Q{middle} {y1 - 2} {x2} {y2}" }
  "M{x1} {y1} C{middle} {y1} {middle} {y2} {x2} {y2}"
}

pub view Overview() {
  count = desk.thread.messages.size

  <nav aria-label="Map of the thread">
    <div class="lanes">
      <ul>
        for name in @writers { <li>{name}</li> }
      </ul>
      <div class="plot" style.--columns={count}>
        <svg
          viewBox="0 0 {2 * count} {2 * @writers.size}"
          preserveAspectRatio="none"
          aria-hidden="true"
        >
          for item in desk.items {
            for answer in item.answers key answer.passage {
              <path
                class={answer.extent.name}
                d={curve(item.passage.message, answer.passage.message)}
              />
            }
          }
        </svg>
        for number in 0..count { <Dot number={number}/> }
      </div>
    </div>
    <p>
      <span class="key-open">"has something open"</span>
      <span class="key-fully">"full answer"</span>
      <span class="key-partly">"partial answer"</span>
    </p>
  </nav>
}

view Dot(number: Size) {
  live open_count = desk.items.count(item => item.is_open() and item.passage.message == number)

  <button
    class="plain dot"
    class.has-open={@open_count > 0}
    style.grid-column={number + 1}
    style.grid-row={lane_of(number) + 1}
    aria-label="Go to message {number + 1}, which has {@open_count} open"
    on.click={Window.scroll_to("message-{number}")}
  >
    {number + 1}
  </button>
}
