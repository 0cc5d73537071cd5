// The screen for an open thread. The mail has a pane of its own, or on a phone, a tab.
import icons { Icon }
import extra/panes { Pane, Panes }
import widgets/shortcuts
import widgets/tabs
import ../rules/wording
import ../state/attention { Tab }
import ../state/commands
import ../state/desk
import ../state/library
import ./handover { Handover }
import ./help { Help }
import ./more_mail { AddMail, EditMail }
import ./owed { Owed }
import ./reading { Reading }
import ./terms { TermsDialog }

const columns = [
  Pane { label: "Thread", least: 380 },
  Pane { label: "Ledger", size: 460, least: 340 },
]

pub view Workspace() {
  var listener = shortcuts.Listener()

  <div
    class="workspace"
    on.keydown={if @listener.press(event, commands.all) is some(id) { commands.run(id) }}
  >
    <TopBar/>
    <main>
      if attention.is_narrow {
        <Tabbed choices={Tab.all}/>
      } else {
        <Panes panes={columns}>
          view pane(index) {
            if index == 0 {
              <Reading/>
            } else {
              <Tabbed choices={Tab.all.filter(tab => tab != :thread)}/>
            }
          }
        </Panes>
      }
    </main>
    match attention.dialog {
      some(:help) => <Help on.close={attention.close_dialog()}/>
      some(:add_mail) => <AddMail/>
      some(:edit_mail) => <EditMail/>
      some(:terms(id)) => if desk.marks.items.get(id) is some(item) {
        <TermsDialog key={id} item={item} on.close={attention.close_dialog()}/>
      }
      none => {}
    }
  </div>
}

view TopBar() {
  <header>
    <a class="home" href="?" aria-label="All threads">
      <Icon name={icons.highlighter}/><span class="wide-only">"Still Owed"</span>
    </a>
    <h1>{wording.title(desk.thread)}</h1>
    <button class="ghost" aria-label="Add mail" on.click={attention.open(:add_mail)}>
      <Icon name={icons.mail_plus}/><span class="wide-only">"Add mail"</span>
    </button>
    <button
      class="ghost icon"
      aria-label="Edit the pasted text"
      data-tip="Edit the pasted text"
      on.click={attention.open(:edit_mail)}
    >
      <Icon name={icons.file_pen}/>
    </button>
    <button
      class="ghost icon"
      aria-label="Undo"
      data-tip="Undo"
      disabled={not library.can_undo}
      on.click={library.undo_change()}
    >
      <Icon name={icons.undo_2}/>
    </button>
    <button
      class="ghost icon"
      aria-label="Redo"
      data-tip="Redo"
      disabled={not library.can_redo}
      on.click={library.redo_change()}
    >
      <Icon name={icons.redo_2}/>
    </button>
    <button class="ghost icon" aria-label="Help" data-tip="Help" on.click={attention.open(:help)}>
      <Icon name={icons.circle_question_mark}/>
    </button>
  </header>
}

view Tabbed(choices: [Tab]) {
  live current = if choices.has(attention.tab) { attention.tab } else { Tab.owed }

  <div class="tabbed">
    <tabs.Tabs
      id="parts"
      class="parts"
      aria-label="Parts"
      items={choices}
      selected={@current}
      on.select={attention.show(value)}
    >
      view label(tab) { {tab.label} }
    </tabs.Tabs>
    <tabs.Panel id="parts" class="panel">
      match @current {
        :thread => <Reading/>
        :owed => <div class="scroller"><Owed/></div>
        :note => <div class="scroller"><Handover/></div>
      }
    </tabs.Panel>
  </div>
}
