// The drill itself.
import ./asking { Asking }
import ./session

pub view DrillScreen() {
  live example = session.current.example()
  live number = session.current.question_number()
  live answered = session.current.attempts.size

  <section class="sheet" aria-label="Question">
    <div class="progress eyebrow">
      <span>"Question {@number}"</span>
      if @answered > 0 {
        <span>"{session.current.right_count()} of {@answered} right"</span>
      }
    </div>
    <Asking
      key="{@number} {@example.question.sum.text()}"
      example={@example}
      given={session.current.given()}
    />
  </section>
}
