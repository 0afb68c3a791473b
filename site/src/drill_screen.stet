// The drill itself: the question, and beside it what the answers have shown.
import icons { Icon }
import widgets/dialog
import ./asking { Asking }
import ./progress_wording { closing_message, follow_up }
import ./scoreboard { EdgeBoard, Scoreboard }
import ./session

pub view DrillScreen() {
  live example = session.current.example()
  live number = session.current.question_number()
  live answered = session.current.attempts.size

  fn go_on() {
    session.advance()
    Window.focus(if @example.question.kind == :result { "line" } else { "order-as_written" })
    Window.scroll_into_view("progress")
  }

  <div class="drill">
    <section class="sheet" aria-label="Question">
      <div id="progress" class="progress eyebrow">
        <span>"Question {@number}"</span>
        if @answered > 0 {
          <span>"{session.current.right_count()} of {@answered} right"</span>
        }
      </div>
      if @example.edge is some(edge) and not session.edges.all(it => it.is_passed()) {
        <p class="note second-round">
          <Icon name={icons.mountain}/>
          "Second round. This question is about {edge.name}."
        </p>
      } else if session.standings.all(it => it.is_cleared()) {
        <p class="note finished" role="status">
          <Icon name={icons.party_popper}/>
          {closing_message(session.current.attempts, session.edges)}
        </p>
      } else if session.current.is_follow_up() {
        <p class="note follow-up">
          <Icon name={icons.search}/>
          {follow_up(@example.target)}
        </p>
      }
      <Asking
        key="{@number} {@example.question.kind.name} {@example.question.sum.text()}"
        example={@example}
        given={session.current.given()}
        on.next={go_on()}
      />
    </section>
    <aside aria-label="Your progress">
      <Scoreboard standings={session.standings}/>
      <EdgeBoard edges={session.edges}/>
      <details>
        <summary>"Remind me of the rule"</summary>
        <p>
          "Each operation is worked out exactly, and then rounded to the nearest value on the line. "
          "A tie goes to the even neighbor, which is the one whose last bit is 0. "
          "A result past 120 is stored as 120, until it reaches 124. From there it's ∞, and stays ∞."
        </p>
      </details>
      if @answered > 0 { <StartOver/> }
    </aside>
  </div>
}

view StartOver() {
  action confirm() {
    skip if running

    is_sure = await dialog.confirm(
      "Start the drill over?",
      detail: "Your answers so far will be erased.",
      accept: "Erase them",
      is_destructive: true,
    )

    if not is_sure { return }
    session.start_over()
    Window.scroll_into_view("progress")
  }

  <button class="ghost small" on.click={confirm()}>
    <Icon name={icons.rotate_ccw}/>"Start over"
  </button>
}
