// Every answer so far, newest first. Each sum can be taken to the workbench.
import fields
import extra/data_table
import ./bench
import ./coach { Attempt }
import ./navigation
import ./routes
import ./session

data Row { number: Int, question: Text, edge: Text, given: Text, right: Text, finding: Text }
Row is fields.Fields

fn row_for(index: Int, attempt: Attempt) -> Row {
  sum = attempt.example.question.sum
  Row {
    number: index + 1,
    question: match attempt.example.question.kind {
      :result => sum.text()
      :order => "A: {sum.text()} or B: {sum.reordered().text()}"
    },
    edge: attempt.example.edge?.title else "",
    given: attempt.answer.text(),
    right: attempt.example.answer_by(:right).text(),
    finding: match attempt.diagnosis() {
      :right => "Right"
      :follows(belief) => belief.title
      :unexplained => "Some other slip"
    },
  }
}

fn open_on_workbench(number: Int) {
  attempt = session.current.attempts[number - 1]
  bench.set_sum(attempt.example.question.sum)
  bench.compare_with(routes.belief_to_explain(attempt.example, attempt.answer))
  navigation.show(:workbench)
  Window.scroll_into_view("subject")
}

pub view HistoryScreen() {
  live attempts = session.current.attempts
  live rows = List.filled_by(@attempts.size, index => row_for(index, @attempts[index])).reversed()
  live has_edges = @attempts.any(it => it.example.edge is not none)
  live columns = [
    data_table.column("number", "No.", numeric: true),
    data_table.column("question", "Question", sortable: false),
    data_table.column("edge", "Edge"),
    data_table.column("given", "You said", sortable: false),
    data_table.column("right", "Answer", sortable: false),
    data_table.column("finding", "Looked like"),
  ].filter(column => @has_edges or column.field != "edge")
  live table = data_table.table(@rows, row => "{row.number}", @columns)

  <section class="sheet">
    <h2>"Your answers"</h2>
    if @rows.is_empty() {
      <p class="faint">
        "There are none yet. Each question that you answer in the drill will be listed here."
      </p>
    } else {
      <p class="faint">"Click a question to take it apart on the workbench."</p>
      <data_table.Table table={@table} label="Your answers">
        view cell(row, field) {
          match field {
            "question" => <button class="link mono" on.click={open_on_workbench(row.number)}>
              {row.question}
            </button>
            "finding" => <span class={if row.given == row.right { "success" } else { "danger" }}>
              {row.finding}
            </span>
            else => "{@table.cell_text(row, field)}"
          }
        }
      </data_table.Table>
      <data_table.Footer table={@table}/>
    }
  </section>
}
