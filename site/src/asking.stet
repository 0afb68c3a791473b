// One question, from being asked to being explained.
import icons { Icon }
import ./explanation { Explanation }
import ./format { Tiny }
import ./number_line { NumberLine }
import ./numerals { decimal }
import ./questions { Answer, Closer, Example }
import ./routes
import ./session
import ./sums { Sum }
import ./verdict { Verdict }
import ./viewport { Viewport }

// Give this a key, so that a draft answer never carries over to another question.
pub view Asking(example: Example, given: Answer?, on.next) {
  var draft: Answer? = none

  live sum = example.question.sum
  live picks_value = example.question.kind == :result and given is none
  live picked = if given is none and @draft is some(:number(point)) {
    some(format.below(point))
  } else {
    none
  }

  live home = Viewport.around(example.landmarks())

  fn pick(tiny: Tiny) { @draft = :number(tiny.eighths()) }

  fn check() {
    answer = replace(edit @draft, none) else return
    session.answer(example, answer)
  }

  <div class="asking">
    match example.question.kind {
      :result => <ResultPrompt
        sum={@sum}
        chosen={given else @draft}
        right={given.map(_ => example.answer_by(:right))}
      />
      :order => <OrderPrompt
        example={example}
        chosen={given else @draft}
        is_answered={given is not none}
        on.choose={@draft = :choice(value)}
        on.confirm={check()}
      />
    }
    <NumberLine
      home={@home}
      picked={@picked}
      can_pick={@picks_value}
      routes={if given is some(answer) { routes.for_answer(example, answer) } else { [] }}
      true_total={if example.question.kind == :order { some(@sum.true_total()) } else { none }}
      on.pick={pick(value)}
      on.confirm={check()}
    />
    if given is some(answer) {
      <Verdict example={example} given={answer} on.next={on.next()}/>
      <Explanation example={example} given={answer}/>
    } else {
      <div class="actions">
        if @picked is some(tiny) { <Nudge tiny={tiny} on.pick={pick(value)}/> }
        <button class="primary" disabled={@draft is none} on.click={check()}>"Check"</button>
      </div>
    }
  </div>
}

// The blank follows the pick, until the right answer is revealed in it.
view ResultPrompt(sum: Sum, chosen: Answer?, right: Answer?) {
  shown = right else chosen

  <div class="prompt">
    <h2 id="subject" class="equation">
      "{sum.text()} → "
      <span class="blank" class.filled={shown is not none} class.revealed={right is not none}>
        {shown?.text() else "?"}
      </span>
    </h2>
    <p class="faint instruction">
      if right is not none and chosen is some(answer) {
        "You picked {answer.text()}."
      } else {
        "Which value is stored? Click it on the line."
      }
    </p>
  </div>
}

view OrderPrompt(
  example: Example,
  chosen: Answer?,
  is_answered: Bool,
  on.choose: Closer,
  on.confirm,
) {
  sum = example.question.sum

  <div class="prompt">
    <h2 id="subject">"Which order ends closer to the true total, {decimal(sum.true_total())}?"</h2>
    <div
      class="orders"
      role="radiogroup"
      aria-labelledby="subject"
      on.keydown.enter.prevent={on.confirm()}
    >
      for closer in Closer.all {
        is_right = example.answer_by(:right) == :choice(closer)
        <label class.right={is_answered and is_right} class.wrong={is_answered and not is_right}>
          <input
            type="radio"
            id="order-{closer.name}"
            name="order"
            aria-label={closer.label}
            aria-describedby="sum-{closer.name}"
            checked={chosen == some(:choice(closer))}
            disabled={is_answered}
            on.change={on.choose(closer)}
          />
          <span>{closer.label}</span>
          <strong id="sum-{closer.name}" class.mono={closer != :neither}>
            match closer {
              :as_written => "{sum.text()}"
              :reordered => "{sum.reordered().text()}"
              :neither => "They're equally close"
            }
          </strong>
        </label>
      }
    </div>
  </div>
}

// Where ticks are too close for a finger, these buttons move the pick to the next one.
view Nudge(tiny: Tiny, on.pick: Tiny) {
  <div class="nudge">
    <button class="icon" aria-label="Previous value" on.click={on.pick(tiny.neighbor(-1))}>
      <Icon name={icons.chevron_left}/>
    </button>
    <button class="icon" aria-label="Next value" on.click={on.pick(tiny.neighbor(1))}>
      <Icon name={icons.chevron_right}/>
    </button>
    <p class="reading">
      <b>{decimal(tiny.eighths())}</b>" is "<span class="mono">{numerals.bits(tiny)}</span>
    </p>
  </div>
}
