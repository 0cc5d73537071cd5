// The screen for an open thread.
import icons { Icon }
import ../rules/wording
import ../state/desk
import ./reading { Reading }

pub view Workspace() {
  <div class="workspace">
    <header>
      <a class="home" href="?" aria-label="All threads">
        <Icon name={icons.highlighter}/><span class="wide-only">"Still Owed"</span>
      </a>
      <h1>{wording.title(desk.thread)}</h1>
    </header>
    <main><Reading/></main>
  </div>
}
