// One question, from being asked to being explained.
import icons { Icon }
import ./explanation { Explanation }
import ./format
import ./number_line { NumberLine }
import ./numerals { decimal }
import ./picks { Pick, Pickable }
import ./prompts { OrderPrompt, ResultPrompt }
import ./questions { Answer, Example }
import ./routes
import ./session
import ./verdict { Verdict }
import ./viewport { Viewport }

// Give this a key, so that a draft answer never carries over to another question.
pub view Asking(example: Example, given: Answer?, on.next) {
  var draft: Answer? = none

  live sum = example.question.sum
  live pickable: Pickable = if example.question.kind == :result and given is none {
    :values_and_infinity
  } else {
    :nothing
  }

  live picked: Pick? = match (given, @draft) {
    (none, some(:number(point))) => Pick.value(format.below(point))
    (none, some(:infinity)) => Pick.infinity
    else => none
  }

  live home = Viewport.around(example.landmarks())

  fn pick(chosen: Pick) { @draft = chosen.answer() }

  fn check() {
    answer = replace(edit @draft, none) else return
    session.answer(example, answer)
    Window.focus("next")

    // Moving the focus may have scrolled the workings off the top of a small screen.
    Window.scroll_into_view("line")
  }

  <div class="asking">
    match example.question.kind {
      :result => <ResultPrompt
        sum={@sum}
        chosen={given else @draft}
        right={given.map(_ => example.answer_by(:right))}
      />
      :order => <OrderPrompt
        example={example}
        chosen={given else @draft}
        is_answered={given is not none}
        on.choose={@draft = :choice(value)}
        on.confirm={check()}
      />
    }
    <NumberLine
      home={@home}
      picked={@picked}
      pickable={@pickable}
      routes={if given is some(answer) { routes.for_answer(example, answer) } else { [] }}
      true_total={if example.question.kind == :order { some(@sum.true_total()) } else { none }}
      is_answered={given is not none}
      yours={if given is some(answer) { routes.stray_pick(example, answer) } else { none }}
      on.pick={pick(value)}
      on.confirm={check()}
    />
    if given is some(answer) {
      <Verdict example={example} given={answer} on.next={on.next()}/>
      <Explanation example={example} given={answer}/>
    } else {
      <div class="actions">
        if @picked is some(chosen) { <Nudge picked={chosen} on.pick={pick(value)}/> }
        <button class="primary" disabled={@draft is none} on.click={check()}>"Check"</button>
      </div>
    }
  </div>
}

// Where ticks are too close for a finger, these buttons move the pick to the next one.
view Nudge(picked: Pick, on.pick: Pick) {
  <div class="nudge">
    <button class="icon" aria-label="Previous value" on.click={on.pick(picked.neighbor(-1))}>
      <Icon name={icons.chevron_left}/>
    </button>
    <button class="icon" aria-label="Next value" on.click={on.pick(picked.neighbor(1))}>
      <Icon name={icons.chevron_right}/>
    </button>
    <p class="reading">
      if picked is :value(tiny) {
        <b>{decimal(tiny.eighths())}</b>" is "<span class="mono">{numerals.bits(tiny)}</span>
      } else {
        <b>"∞"</b>" has no bits"
      }
    </p>
  </div>
}
