// Describes the belief that gets an example wrong, and goes through the right working step by step.
import ./close_up { CloseUps }
import ./lessons
import ./questions { Answer, Example }
import ./routes
import ./wording

pub view Explanation(example: Example, given: Answer) {
  belief = routes.belief_to_explain(example, given)
  was_followed = example.diagnose(given) == :follows(belief)

  <div class="explanation">
    <aside
      class="lesson"
      class.followed={was_followed}
      class.across={example.question.kind == :order}
    >
      <span class="eyebrow">
        if was_followed { "Where it went wrong" } else { "The trap in this one" }
      </span>
      <h3>{belief.title}</h3>
      <p class="mistake">{wording.mistake(example, belief)}</p>
      if wording.tie_going_down(example, given) is some(note) { <p class="tie">{note}</p> }
      <p>{lessons.correction(belief)}</p>
      <p class="faint">"In real doubles: " <code>{lessons.in_doubles(belief)}</code></p>
    </aside>
    if example.question.kind == :order {
      <CloseUps working={example.working(:right)} name="Order A"/>
      <CloseUps working={example.reordered_working(:right)} name="Order B"/>
    } else {
      <CloseUps working={example.working(:right)}/>
    }
  </div>
}
