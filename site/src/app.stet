import widgets/dialog
import ./drill_screen { DrillScreen }

view Page() {
  <main class="page">
    <header class="masthead">
      <h1>"Rounding in Tiny Floats"</h1>
      <p>"A float with six bits has only 64 values. Can you tell where a sum will land?"</p>
    </header>
    <DrillScreen/>
    <dialog.ConfirmDialog/>
  </main>
}
