# Reviews

## 2027-01-09, at d1cc95e

One small bug, in the closing message. No wrong result, mark or error was found.

### Bug: "You never fell for any of them" is said to someone who did

- **Input.** In a new drill, answer the first twelve questions rightly. On question 13, overflow's first,
  give a belief's answer. Mine was 44 × 5, and 120 got "That's what chopping would give." I did the same
  once on underflow (0.625 for 0.75 × 0.75) and once on cancellation (0.25 for (1.125 + 1) − 2), which were
  both put down to breaking ties upward. Answer the rest rightly, until all three edges are passed.
- **The right answer.** The closing message shouldn't deny mistakes that the page itself has named. An
  edge's answer rightly leaves the beliefs' standings alone, but this sentence is about what the person
  did. It's false whether "them" means the four beliefs or the three edges.
- **What it did.** Under "21 of 24 right", it said "All four are ruled out, and all three edges are passed.
  You never fell for any of them. Keep going for practice, if you like." It says so again above the
  practice questions that follow.

### For the owner to decide

- **Should the drill ask a sum whose even-spacing answer can't be clicked?** README.md lists this limit,
  and every drill opens with one, 9 + 8. I played someone who assumes even spacing, and clicks the nearest
  value, or the upper of two, when their answer isn't there. In two drills of four, breaking ties upward
  was called "Looks like a habit". Even spacing was found in all four.
- **Should damage that still reads as a drill be noticed?** README.md said that a save with any damage is
  dropped, and now gives this exception. Answer 9 + 8 with 18, and change `"number":144` in the save to
  128: the page says "Right." With 145 it says "You picked 18.125.", which isn't a value. Neither gets a
  notice. I only saw this by editing the save by hand.

### What was tried

All of it was on the built page in Chromium, at 1280 or 320 px. Results, marks and errors were compared
with a separate model in exact fractions.

- 386 questions in four drills: never wrong, wrong once at each edge, wrong at random, and stuck on
  cancellation. No sum came back within twenty, and no next question took more than about 0.2 s.
- 36 drills of 24 questions, played with one belief, with two, or breaking ties downward. There I read only
  the scoreboard, which never ruled out all four, or a belief that was held.
- 618 sums on the workbench, including 123.75, 124, ∞ × 0, and true totals of 0 and below. Also its search,
  and all 64 values on the format's screen.
- A double click on Check, a held Enter, the wheel with Ctrl and with Meta, and a sorted History.
- Two tabs, Start over refused and accepted, a save cut short, and one of 2,200 answers. With storage full
  or blocked, new answers are lost at a reload, but the page has warned that it couldn't save them.
