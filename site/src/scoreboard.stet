// Shows what the drill makes of each belief so far, and the answers that it's going by. Below those
// come the edges.
import icons { Icon }
import ./coach { Mark, Standing, streak_to_clear }
import ./edges { stage_count }
import ./lessons
import ./second_round { Progress }

// Older marks are left off, so that the row stays short.
const marks_shown = 9

pub view Scoreboard(standings: [Standing]) {
  <h2 class="eyebrow">"Four mistaken beliefs"</h2>
  <ul class="beliefs">
    for standing in standings key standing.belief {
      status = standing.status()
      <li class="belief {status.name}">
        <h3>{standing.belief.title}</h3>
        <q>{lessons.thought(standing.belief)}</q>
        <div class="evidence">
          <Marks standing={standing}/>
          <span class="finding">{status.label}</span>
        </div>
      </li>
    }
  </ul>
  <p class="faint">
    "A belief is ruled out by {streak_to_clear} right answers in a row to questions that test it."
  </p>
}

pub view EdgeBoard(edges: [Progress]) {
  <h2 class="eyebrow">"Three edges"</h2>
  <ul class="edges">
    for progress in edges key progress.edge {
      <li class="edge" class.cleared={progress.is_passed()}>
        <h3>{progress.edge.title}</h3>
        <div class="evidence">
          <span class="marks" aria-hidden="true">
            for _ in 0..progress.streak {
              <span class="mark passed"><Icon name={icons.check}/></span>
            }
            for _ in progress.streak..stage_count { <span class="mark"></span> }
          </span>
          <span class="so-far">{so_far(progress)}</span>
        </div>
      </li>
    }
  </ul>
  <p class="faint">
    "These come once all four beliefs are ruled out. Each is passed by {stage_count} right answers in a row."
  </p>
}

fn so_far(progress: Progress) -> Text {
  if progress.is_passed() { return "Passed" }
  if progress.is_tried { "{progress.streak} of {stage_count}" } else { "Not tried yet" }
}

// The marks so far, and then an empty place for each right answer that's still needed.
view Marks(standing: Standing) {
  needed = max(streak_to_clear - standing.streak, 0)
  recent = standing.marks[max(standing.marks.size + needed - marks_shown, 0)..]

  <span class="marks" role="img" aria-label={describe(recent, needed)}>
    for index, mark in recent key index {
      <span class="mark {mark.name}">
        match mark {
          :passed => <Icon name={icons.check}/>
          :matched => <Icon name={icons.x}/>
          :missed => <Icon name={icons.minus}/>
        }
      </span>
    }
    for _ in 0..needed { <span class="mark"></span> }
  </span>
}

fn describe(marks: [Mark], needed: Int) -> Text {
  var words: List<Text> = marks.map(mark => spoken(mark))
  if needed > 0 { words.push("{needed} to go") }
  words.join(", ")
}

table spoken(mark: Mark) -> Text {
  :passed  => "right"
  :matched => "fell for it"
  :missed  => "another mistake"
}
