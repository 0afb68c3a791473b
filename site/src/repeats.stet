// The two rules against asking a sum again too soon, when its explanation would have given the
// answer away. Both hold across the two rounds.
import ./coach { Attempt }
import ./paper
import ./questions { Example, Question }
import ./sums { Sum }

// A sum isn't asked about again, as it was or with its steps swapped, until this many others have
// been.
const same_sum_wait = 20

// The wait for a sum with its first two numbers exchanged. Cancellation has too few sums for a
// longer one.
const exchanged_sum_wait = 10

// None of the last twenty questions, of either kind, was about this sum with its steps in either
// order.
pub spec fn avoids_same_sums(next: Example, attempts: [Attempt]) -> Bool {
  every index in max(attempts.size - 20, 0)..attempts.size {
    seen = attempts[index].example.question.sum
    seen != next.question.sum and seen != paper.swapped(next.question.sum)
  }
}

// It shows no sum from the last ten questions with its first two numbers exchanged.
pub spec fn avoids_exchanged_sums(next: Example, attempts: [Attempt]) -> Bool {
  every index in max(attempts.size - 10, 0)..attempts.size {
    not paper.shows_exchanged(next.question, attempts[index].example.question)
  }
}

// What the next question has to stay clear of, with a list for each rule. `asked` has the sums of
// recent questions. `exchanged` has those that they showed, with the first two numbers exchanged.
pub data Recent { asked: List<Sum> = [], exchanged: List<Sum> = [] }

pub fn Recent.after(attempts: [Attempt]) -> Recent {
  claim every next: Example {
    result.allows(next.question)
      == (avoids_same_sums(next, attempts) and avoids_exchanged_sums(next, attempts))
  }

  asked = attempts[max(attempts.size - same_sum_wait, 0)..].map(it => it.example.question.sum)
  latest = attempts[max(attempts.size - exchanged_sum_wait, 0)..]
  exchanged = latest.flat_map(it => it.example.question.exchanged())
  prove every sum: Sum {
    exchanged.has(sum) == any index in max(attempts.size - 10, 0)..attempts.size {
      attempts[index].example.question.exchanged().has(sum)
    }
  }

  Recent { asked, exchanged }
}

pub fn Recent.allows(self, question: Question) -> Bool {
  not @asked.has(question.sum)
    and not @asked.has(question.sum.reordered())
    and not question.shown().any(sum => @exchanged.has(sum))
}
