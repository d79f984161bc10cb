// A steel detailer's form that checks a bolted joint, and releases it for erection.
import widgets/dialog
import widgets/shortcuts
import widgets/tabs
import widgets/toasts
import widgets/tooltips
import ./desk
import ./desk/store
import ./form/form { Form }
import ./job/job_screen { JobScreen }
import ./panels/board { Board }
import ./panels/bolt { BoltPanel }
import ./panels/checks { Checks }
import ./sheet/release_screen { ReleaseScreen }
import ./tables/shop_tables { ShopTables }
import ./top_bar { TopBar, commands, run }

// A deleted joint is gone for good, so that always takes a yes.
claim before store.delete_joint(_) { dialog.confirm returned true }

// So does replacing the tables, which can take the stamp off every released joint.
claim before desk.replace_shop(_) { dialog.confirm returned true }

// So does putting the whole job away.
claim before store.replace_job(_) { dialog.confirm returned true }

view Page() {
  var listener = shortcuts.Listener()

  <div class="app" on.keydown={if @listener.press(event, commands) is some(id) { run(id) }}>
    <TopBar/>
    if store.is_unreadable {
      <p class="alert warning" role="alert">
        "The joints saved in this browser couldn't be read, so this is the example."
      </p>
    }
    <main>
      <tabs.Panel id="screens" class="screen">
        match desk.screen {
          :joint => <Workbench/>
          :tables => <ShopTables/>
          :sheet => <ReleaseScreen/>
          :job => <JobScreen/>
        }
      </tabs.Panel>
    </main>
    <dialog.ConfirmDialog/>
    <toasts.ToastList/>
    <tooltips.Tooltips/>
  </div>
}

view Workbench() {
  <div class="workbench">
    <Form/>
    <Board/>
    <Checks/>
    <BoltPanel/>
  </div>
}
