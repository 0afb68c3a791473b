// The two ways that a question is put.
import ./numerals { decimal_of_parts }
import ./questions { Answer, Closer, Example }
import ./sums { Sum }

// The blank follows the pick, until the right answer is revealed in it.
pub view ResultPrompt(sum: Sum, chosen: Answer?, right: Answer?) {
  shown = right else chosen

  <div class="prompt">
    <h2 id="subject" class="equation">
      "{sum.text()} → "
      <span class="blank" class.filled={shown is not none} class.revealed={right is not none}>
        {shown?.text() else "?"}
      </span>
    </h2>
    <p class="faint instruction">
      if right is not none and chosen is some(answer) {
        "You picked {answer.text()}."
      } else {
        "Which value is stored? Click it on the line."
      }
    </p>
  </div>
}

pub view OrderPrompt(
  example: Example,
  chosen: Answer?,
  is_answered: Bool,
  on.choose: Closer,
  on.confirm,
) {
  sum = example.question.sum

  <div class="prompt">
    <h2 id="subject">
      "Which order ends closer to the true total, {decimal_of_parts(sum.true_total())}?"
    </h2>
    <div
      class="orders"
      role="radiogroup"
      aria-labelledby="subject"
      on.keydown.enter.prevent={on.confirm()}
    >
      for closer in Closer.all {
        is_right = example.answer_by(:right) == :choice(closer)
        <label class.right={is_answered and is_right} class.wrong={is_answered and not is_right}>
          <input
            type="radio"
            id="order-{closer.name}"
            name="order"
            aria-label={closer.label}
            aria-describedby="sum-{closer.name}"
            checked={chosen == some(:choice(closer))}
            disabled={is_answered}
            on.change={on.choose(closer)}
          />
          <span>{closer.label}</span>
          <strong id="sum-{closer.name}" class.mono={closer != :neither}>
            match closer {
              :as_written => "{sum.text()}"
              :reordered => "{sum.reordered().text()}"
              :neither => "They're equally close"
            }
          </strong>
        </label>
      }
    </div>
  </div>
}
