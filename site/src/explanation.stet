// Describes any edge that an example is about and the belief that gets it wrong, and goes through
// the right working step by step.
import ./close_up { CloseUps }
import ./lessons
import ./questions { Answer, Example }
import ./routes
import ./wording

pub view Explanation(example: Example, given: Answer) {
  belief = routes.belief_to_explain(example, given)
  was_followed = example.diagnose(given) == :follows(belief)

  <div class="explanation">
    if example.edge is some(edge) {
      <aside class="edge-lesson">
        <span class="eyebrow">"The edge in this one"</span>
        <h3>{edge.title}</h3>
        <p>{lessons.meaning(edge)}</p>
        <p>{lessons.remedy(edge)}</p>
        <p class="faint">"In real doubles: " <code>{lessons.edge_in_doubles(edge)}</code></p>
      </aside>
    }
    <aside
      class="lesson"
      class.followed={was_followed}
      class.across={example.question.kind == :order}
    >
      <span class="eyebrow">
        if was_followed { "Where it went wrong" } else { "The trap in this one" }
      </span>
      <h3>{belief.title}</h3>
      <p class="mistake">{wording.mistake(example, belief)}</p>
      if wording.tie_going_down(example, given) is some(note) { <p class="tie">{note}</p> }
      <p>{lessons.correction(belief)}</p>
      if wording.fused_multiply_add(example.question.sum) is some(note) {
        <p class="fused">{note}</p>
      }
      <p class="faint">"In real doubles: " <code>{lessons.in_doubles(belief)}</code></p>
    </aside>
    if example.question.kind == :order {
      <CloseUps working={example.working(:right)} name="Order A"/>
      <CloseUps working={example.reordered_working(:right)} name="Order B"/>
    } else {
      <CloseUps working={example.working(:right)}/>
    }
  </div>
}
