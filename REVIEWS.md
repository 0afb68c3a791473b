# Reviews

## 2027-01-09, at d1cc95e

One small bug, in the closing message. No wrong result, mark or error was found.

### Bug: "You never fell for any of them" is said to someone who did

- **Input.** In a new drill, answer the first twelve questions rightly. On question 13, overflow's first,
  give a belief's answer. Mine was 44 × 5, and 120 got "That's what chopping would give." I did the same
  once on underflow (0.625 for 0.75 × 0.75) and once on cancellation (0.25 for (1.125 + 1) − 2), which were
  both put down to breaking ties upward. Answer the rest rightly, until all three edges are passed.
- **The right answer.** The closing message shouldn't deny mistakes that the page itself has named. An
  edge's answer rightly leaves the beliefs' standings alone, but this sentence is about what the person
  did. It's false whether "them" means the four beliefs or the three edges.
- **What it did.** Under "21 of 24 right", it said "All four are ruled out, and all three edges are passed.
  You never fell for any of them. Keep going for practice, if you like." It says so again above the
  practice questions that follow.

### For the owner to decide

- **Should the drill ask a sum whose even-spacing answer can't be clicked?** README.md lists this limit,
  and every drill opens with one, 9 + 8. I played someone who assumes even spacing, and clicks the nearest
  value, or the upper of two, when their answer isn't there. In two drills of four, breaking ties upward
  was called "Looks like a habit". Even spacing was found in all four.
- **Should damage that still reads as a drill be noticed?** README.md said that a save with any damage is
  dropped, and now gives this exception. Answer 9 + 8 with 18, and change `"number":144` in the save to
  128: the page says "Right." With 145 it says "You picked 18.125.", which isn't a value. Neither gets a
  notice. I only saw this by editing the save by hand.

### What was tried

All of it was on the built page in Chromium, at 1280 or 320 px. Results, marks and errors were compared
with a separate model in exact fractions.

- 386 questions in four drills: never wrong, wrong once at each edge, wrong at random, and stuck on
  cancellation. No sum came back within twenty, and no next question took more than about 0.2 s.
- 36 drills of 24 questions, played with one belief, with two, or breaking ties downward. There I read only
  the scoreboard, which never ruled out all four, or a belief that was held.
- 618 sums on the workbench, including 123.75, 124, ∞ × 0, and true totals of 0 and below. Also its search,
  and all 64 values on the format's screen.
- A double click on Check, a held Enter, the wheel with Ctrl and with Meta, and a sorted History.
- Two tabs, Start over refused and accepted, a save cut short, and one of 2,200 answers. With storage full
  or blocked, new answers are lost at a reload, but the page has warned that it couldn't save them.

## 2027-01-09, at 17ce2c0

A second look, where the first didn't go. Two small bugs, both only with high-contrast colors. No wrong
result, mark or explanation was found, and no answer was lost. The closing message's bug above is still open.

### Bug: in high contrast, the workbench hides the chosen belief's name and result

- **Input.** Turn on forced colors, as Windows' contrast themes do. I emulated `forced-colors: active` in
  Chromium. Open the workbench, which starts with (1 + 16) + 1, and click Chopping.
- **The right answer.** The card reads "Chopping", "16" and "gets away with it", as it did before the click.
  The workbench is for comparing the right result with all four mistaken ones.
- **What it did.** Only "gets away with it" can be seen. The name and the 16 are white on white, or black on
  black in a dark theme. A result that differs from the right one stays visible, but its name doesn't, so
  the workbench opens with a nameless card. The line below still names the belief and its result.

### Bug: in high contrast, the legend has the same dot for even and odd

- **Input.** With forced colors, light or dark, look under the line on any screen that has one.
- **The right answer.** "even: last bit 0" has a filled dot, as the even values do on the line. It's the key
  to which neighbor a tie goes to.
- **What it did.** Both dots in the legend are hollow. So the legend's "even" looks like the line's odd values.

### For the owner to decide

- **Should a sum come straight back with its first two numbers exchanged?** I answered (2 + 0.125) − 2
  wrongly at question 19, and in 5 tries of 15 the very next question was (0.125 + 2) − 2. Underflow did
  the like, from five questions apart. The ticket for the edges lets the smaller number come first, so I
  don't call it a bug. But README.md says that no sum repeats within twenty "in either order", which a
  reader could take to cover this. It only covers swapping the two steps.
- **Should cancellation always have the same three answers?** The first two are 0 by their definition, and
  the third was 0.25 all 30 times in one drill. So someone who has seen them once can pass with 0, 0, 0.25,
  without working anything out.

### What was tried

All of it was on the released page in Chromium, served from a subfolder, and against a separate model in
exact fractions.

- The explanations of 271 questions: each step, the neighbor that's kept, the binary digits and the
  belief's result. They were answered by mouse at 1280 px, and by touch at 320, 390 (dark) and 844 px
  (sideways). No number in a picture was cut off or overlapped another.
- The steps and both workings' flags for 400 random workbench sums, at 320 px.
- Three drills of 110 questions, each stuck on one edge's third question, and one of 200 right answers.
  There was always a next question, within 0.1 s.
- A whole drill by keyboard alone. A swipe and a pinch on the line, a turned phone, and drags that end
  outside the line or its overview.
- Double clicks and taps on Check, Next question, Start over and History's sums. Nothing was skipped or
  erased. On a sideways phone, the second tap on Next question picked a value, which can still be changed.
- History's second page, also while another tab starts over, and at eight widths.
- Storage that refuses two answers and then recovers, which saved them all. Leaving the page, answering in
  another tab, and coming Back.
