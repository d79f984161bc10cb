// A steel detailer's form that checks a bolted joint, and releases it for erection.
import icons { Icon }
import ./panels/board { Board }
import ./panels/checks { Checks }

view Page() {
  <div class="app">
    <header class="top-bar">
      <h1><Icon name={icons.bolt}/>"Joint Release"</h1>
    </header>
    <main class="workbench">
      <Board/>
      <Checks/>
    </main>
  </div>
}
