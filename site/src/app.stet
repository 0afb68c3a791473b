import ./format { Tiny }
import ./number_line { NumberLine }
import ./viewport { Viewport }

view Page() {
  var picked: Tiny? = none

  <main class="page">
    <header class="masthead">
      <h1>"Rounding in Tiny Floats"</h1>
      <p>"A float with six bits has only 64 values. Can you tell where a sum will land?"</p>
    </header>
    <section class="sheet">
      <NumberLine
        home={Viewport.whole()}
        picked={@picked}
        can_pick={true}
        on.pick={@picked = value}
      />
    </section>
  </main>
}
