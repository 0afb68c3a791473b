// Says how an answer went, and offers the next question.
import icons { Icon }
import ./questions { Answer, Example }
import ./wording

pub view Verdict(example: Example, given: Answer, on.next) {
  live is_right = example.diagnose(given) == :right

  <div class="verdict" class.right={@is_right}>
    <Icon name={if @is_right { icons.circle_check } else { icons.circle_x }}/>
    <div id="verdict">
      <h3>{wording.headline(example, given)}</h3>
      <p>{wording.outcome(example)}</p>
      <p class="how-far">{wording.how_far_off(example)}</p>
    </div>

    // This takes the place of Check, so a double click or a held Enter would skip the explanation.
    <button
      class="primary"
      id="next"
      aria-describedby="verdict"
      on.keydown={if event.repeat and event.key == "Enter" { event.prevent_default() }}
      on.click={if event.click_count <= 1 { on.next() }}
    >
      "Next question"
    </button>
  </div>
}
