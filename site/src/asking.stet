// One question, from being asked to being explained.
import icons { Icon }
import ./explanation { Explanation }
import ./format { Tiny }
import ./number_line { NumberLine }
import ./numerals { decimal }
import ./prompts { OrderPrompt, ResultPrompt }
import ./questions { Answer, Example }
import ./routes
import ./session
import ./verdict { Verdict }
import ./viewport { Viewport }

// Give this a key, so that a draft answer never carries over to another question.
pub view Asking(example: Example, given: Answer?, on.next) {
  var draft: Answer? = none

  live sum = example.question.sum
  live picks_value = example.question.kind == :result and given is none
  live picked = if given is none and @draft is some(:number(point)) {
    some(format.below(point))
  } else {
    none
  }

  live home = Viewport.around(example.landmarks())

  fn pick(tiny: Tiny) { @draft = :number(tiny.eighths()) }

  fn check() {
    answer = replace(edit @draft, none) else return
    session.answer(example, answer)
    Window.focus("next")

    // Moving the focus may have scrolled the workings off the top of a small screen.
    Window.scroll_into_view("line")
  }

  <div class="asking">
    match example.question.kind {
      :result => <ResultPrompt
        sum={@sum}
        chosen={given else @draft}
        right={given.map(_ => example.answer_by(:right))}
      />
      :order => <OrderPrompt
        example={example}
        chosen={given else @draft}
        is_answered={given is not none}
        on.choose={@draft = :choice(value)}
        on.confirm={check()}
      />
    }
    <NumberLine
      home={@home}
      picked={@picked}
      can_pick={@picks_value}
      routes={if given is some(answer) { routes.for_answer(example, answer) } else { [] }}
      true_total={if example.question.kind == :order { some(@sum.true_total()) } else { none }}
      is_answered={given is not none}
      yours={if given is some(answer) { routes.stray_pick(example, answer) } else { none }}
      on.pick={pick(value)}
      on.confirm={check()}
    />
    if given is some(answer) {
      <Verdict example={example} given={answer} on.next={on.next()}/>
      <Explanation example={example} given={answer}/>
    } else {
      <div class="actions">
        if @picked is some(tiny) { <Nudge tiny={tiny} on.pick={pick(value)}/> }
        <button class="primary" disabled={@draft is none} on.click={check()}>"Check"</button>
      </div>
    }
  </div>
}

// Where ticks are too close for a finger, these buttons move the pick to the next one.
view Nudge(tiny: Tiny, on.pick: Tiny) {
  <div class="nudge">
    <button class="icon" aria-label="Previous value" on.click={on.pick(tiny.neighbor(-1))}>
      <Icon name={icons.chevron_left}/>
    </button>
    <button class="icon" aria-label="Next value" on.click={on.pick(tiny.neighbor(1))}>
      <Icon name={icons.chevron_right}/>
    </button>
    <p class="reading">
      <b>{decimal(tiny.eighths())}</b>" is "<span class="mono">{numerals.bits(tiny)}</span>
    </p>
  </div>
}
