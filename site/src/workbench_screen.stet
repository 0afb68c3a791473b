// Any sum of someone's own, worked out by all five methods side by side.
import ./beliefs { Belief }
import ./bench
import ./close_up { CloseUps }
import ./number_line { NumberLine }
import ./numerals { decimal_of_parts }
import ./routes
import ./sum_editor { SumEditor }
import ./sums { Working }
import ./viewport { Viewport }
import ./wording
import ./workbench_wording { comparison, why_refused }

pub view WorkbenchScreen() {
  live right = bench.sum.work(:right)

  <section class="sheet">
    <h2 id="subject">"Try any sum, and see what each belief makes of it"</h2>
    <SumEditor/>
    if @right is some(working) {
      <Results right={working}/>
    } else {
      <p class="refusal" role="status">{why_refused(bench.sum)}</p>
    }
    if wording.fused_multiply_add(bench.sum) is some(note) { <p class="faint fused">{note}</p> }
    <NumberLine
      home={Viewport.around(bench.sum.landmarks())}
      picked={none}
      pickable={:nothing}
      routes={routes.for_comparison(bench.sum, bench.belief)}
    />
    if @right is some(working) { <div class="steps"><CloseUps working={working}/></div> }
  </section>
}

view Results(right: Working) {
  <div class="results">
    <div class="result right">
      <span>"The format stores"</span>
      <b>{right.result().text()}</b>
      <div class="captions">
        <small>"true total {decimal_of_parts(bench.sum.true_total())}"</small>
        if wording.error(bench.sum) is some(error) { <span class="how-far">{error}</span> }
      </div>
    </div>
    for belief in Belief.all {
      result = bench.sum.work(:mistaken(belief))?.result()
      <button
        class="plain result"
        class.differs={result != some(right.result())}
        aria-pressed={belief == bench.belief}
        on.click={bench.compare_with(belief)}
      >
        <span>{belief.title}</span>
        <b>{result?.text() else "none"}</b>
        <small>{comparison(bench.sum, result, right.result())}</small>
      </button>
    }
  </div>
}
