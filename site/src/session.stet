// The drill in progress, which is saved in the browser and shared by its tabs.
import storage
import ./drill { Drill }
import ./questions { Answer, Example }

live saved = storage.slot("drill", Drill())

pub live current = @saved.value
pub live standings = @current.standings()
pub live edges = @current.edges()

// Whether a new drill is standing in for a damaged save, which lasts until the new one is saved. A
// tab that read the save before it was damaged still has the answers.
pub live has_lost_answers = @saved.is_unreadable and @saved.found is none

pub fn answer(asked: Example, given: Answer) { @saved.change(it => it.answer(asked, given)) }

pub fn advance() {
  seed = Random.below(1_000_000_000)
  @saved.change(it => it.advance(seed))
}

pub fn start_over() { @saved.set(Drill()) }
