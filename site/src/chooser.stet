// Chooses the next question. The coach and the second round say what it should be about, and the
// search finds one that's no repeat.
import ./beliefs { Belief }
import ./coach { Attempt }
import ./questions { Example }
import ./repeats { Recent }
import ./requests { Request }
import ./search
import ./second_round
import ./ties

pub fn next_example(attempts: [Attempt], seed: Int) -> Example {
  claim second_round.is_in_turn(result, attempts)
  claim result.edge is not none or is_well_aimed(result.target, attempts)
  claim repeats.avoids_same_sums(result, attempts)
  claim repeats.avoids_exchanged_sums(result, attempts)
  claim ties.is_due(result, attempts)

  aim = coach.focus(coach.standings(attempts))

  // These steps keep the proof short, so that it isn't lost to an unrelated edit.
  prove aim == coach.standing(aim.belief, attempts)
  prove every belief: Belief {
    coach.standings(attempts)[Int(belief)] == coach.standing(belief, attempts)
  }

  prove is_well_aimed(aim.belief, attempts)

  // The aim is only a belief that's ruled out if they all are.
  request: Request = if aim.is_cleared() and second_round.focus(attempts) is some(open) {
    :at_edge(open.edge, open.streak)
  } else {
    aim.request()
  }

  search.find(request, Recent.after(attempts), seed)
    else panic("every request has more examples than repeats")
}

// A plain question is aimed at the belief that the last answer followed. Failing that, it's aimed
// at the freshest suspect, and never at a belief that's ruled out while another isn't.
pub spec fn is_well_aimed(target: Belief, attempts: [Attempt]) -> Bool {
  aim = coach.standing(target, attempts)
  every belief: Belief {
    other = coach.standing(belief, attempts)
    was_just_followed = attempts.last() is some(last) and last.counts_against(belief)
    is_fresher = coach.last_followed(belief, attempts) > coach.last_followed(target, attempts)
    (belief == target or not was_just_followed)
      and (not other.is_suspect() or (aim.is_suspect() and not is_fresher))
      and (other.is_cleared() or not aim.is_cleared())
  }
}
