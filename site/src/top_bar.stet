// The bar along the top, and the commands that it shares with the keyboard.
import icons { Icon }
import uploads
import widgets/shortcuts { Command }
import widgets/tabs
import ./desk { Screen }
import ./desk/history
import ./files
import ./joint_menu { JointMenu }

pub type Action = undo | redo

pub const commands: List<Command<Action>> = [
  Command { id: :undo, label: "Undo", keys: "mod+z" },
  Command { id: :redo, label: "Redo", keys: "mod+shift+z" },
  Command { id: :redo, label: "Redo", keys: "mod+y" },
]

pub fn run(action: Action) {
  match action {
    :undo => history.undo()
    :redo => history.redo()
  }
}

pub view TopBar() {
  <header class="top-bar">
    <h1><Icon name={icons.bolt}/>"Joint Release"</h1>
    <tabs.Tabs
      id="screens"
      aria-label="Screens"
      items={Screen.all}
      selected={desk.screen}
      on.select={desk.show(value)}
    >
      view label(screen) { {screen.label} }
    </tabs.Tabs>
    <div class="tools">
      <JointMenu/>
      <uploads.FileButton
        class="ghost icon"
        aria-label="Open a file"
        data-tip="Open a job, a joint or shop tables"
        accept=".json"
        on.files={for file in value { files.open_file(file) }}
      >
        <Icon name={icons.folder_open}/>
      </uploads.FileButton>
      <button
        class="ghost icon"
        aria-label="Undo"
        data-tip="Undo"
        disabled={not history.can_undo}
        on.click={run(:undo)}
      >
        <Icon name={icons.undo_2}/>
      </button>
      <button
        class="ghost icon"
        aria-label="Redo"
        data-tip="Redo"
        disabled={not history.can_redo}
        on.click={run(:redo)}
      >
        <Icon name={icons.redo_2}/>
      </button>
    </div>
  </header>
}
