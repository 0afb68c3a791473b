import site
import widgets/dialog
import widgets/tabs
import ./drill_screen { DrillScreen }
import ./format_screen { FormatScreen }
import ./history_screen { HistoryScreen }
import ./navigation { Screen }
import ./session
import ./workbench_screen { WorkbenchScreen }

// Answers are only erased after a yes, and nothing else on the page writes over them.
claim before session.start_over() { dialog.confirm returned true }
claim never uses Storage.set except [session.answer, session.advance, session.start_over]

const config = site.Config { base: "./" }

view Page() {
  <main class="page">
    <header class="masthead">
      <div>
        <h1>"Rounding in Tiny Floats"</h1>
        <p>"A float with six bits has only 64 values. Can you tell where a sum will land?"</p>
      </div>
      <tabs.Tabs
        id="screens"
        aria-label="Screens"
        items={Screen.all}
        selected={navigation.screen}
        on.select={navigation.show(value)}
      >
        view label(screen) { {screen.title} }
      </tabs.Tabs>
    </header>
    if session.has_lost_answers {
      <p class="alert warning unreadable" role="status">
        "Your saved answers couldn't be read, so this is a new drill."
      </p>
    }
    <tabs.Panel id="screens">
      match navigation.screen {
        :drill => <DrillScreen/>
        :workbench => <WorkbenchScreen/>
        :format => <FormatScreen/>
        :history => <HistoryScreen/>
      }
    </tabs.Panel>
    <dialog.ConfirmDialog/>
  </main>
}
