# Reviews

## 2027-01-09, at 64db585

### What was tried

The served page was played in a live Chromium, at 1,366 pixels by mouse and keys, and at 390 by touch.

- On random cranes in the seven jobs, about 500 pairs, 140 gaps, 500 changes, 500 take-downs and 400 load tests were compared with a separate model, with Undo and Redo among them. Every joint, name, gap, force, named bar and saved crane agreed.
- The hints earned the star in odd jobs 1 to 60, 999,999 and 1,000,000. On 300 random cranes of up to 16 bars, no hint or load test took a tenth of a second, or overflowed a phone.
- Double presses, dragging, Escape in the help and the list, two tabs on one job, going back to a page that another tab had changed, and full storage all behaved.

### Bug: on a phone, the named bar's tag can be out of the picture

On a page 390 pixels wide, in job 6, pin these pairs, run the load test, and let it settle:

1. 5 m medium on A and 4 m stout on B, swung up
2. 4 m medium on C and 5 m stout on A, down
3. 6 m slender on B and 7 m stout on D, up
4. 8 m medium on E and 4 m slender on C, up
5. 3 m slender on D and 5 m slender on E, up
6. 7 m slender on E and 6 m stout on F, right

**The right answer:** "BE 160%" can be read in the picture. README.md says that the named bar always has its tag, even if that covers some writing, and that it's the less loaded bar that goes without.

**What it did:** the tag is below the picture's bottom edge. Only a red sliver shows, with none of its text, while tags of 1%, 4%, 13%, 37% and 66% are in full view. The panel and the table do name BE rightly.

A smaller case, at the same width, in job 1: pin 4 m medium on A and 5 m medium on B, up; 8 m stout on C and 6 m slender on A, left; and 7 m medium on C and 8 m slender on D, up. The tag should read "DE 166%". The left edge cuts off the name, leaving "166%".

It's rare, and was seen only on cranes that stand or droop near the picture's edge.

### For the owner to decide

Each was seen, and could be what you want.

- **A saved crane that's cut back goes without a word.** Build job 2 by the hints, change `"length":9` to `"length":8` in the saved text, and reload. There are 0 bars and no notice, and the next pair is saved over the old crane, with no copy kept. README.md says that the page tells when anything is lost. Should that cover this?
- **The foreman keeps to his plan when two pairs would finish.** In Odd Job 1, pin 6 m slender on A and 4 m medium on B, up. The hints add three more pairs, for 8 bars. Two will do: 7 m slender on A and 4 m stout on C, up, and then 6 m stout on C and 8 m slender on D, up. "How to play" in README.md says that he finishes your crane if two more pairs will do it. Either way earns the star.
- **A joint can read "0.5 m from the hook point" and not have reached it,** though the rule is "within half a meter". In job 1, pin 7 m medium on B and 6 m slender on A, up; 8 m stout on A and 4 m medium on C, right; and 8 m slender on B and 5 m medium on D, right. E is 0.53 m away.

Three gaps that you've already accepted are as README.md says. A push of 500.34 kg passed a limit of 500, Start over couldn't be undone after a change of job, and a stored best of 0 bars got a star. Its open question, on a pair that's built on, still stands.

## 2027-01-09, at f7369c8

A second review of the same code, which looked where the first didn't. It found no new bug. The one above is still open.

### What was tried

The built page was played in a live Chromium.

- **Odd jobs.** On 840 random cranes, half of them in odd jobs up to 5,000, the forces, limits and named bar agreed with a separate model, apart from which way a push of exactly 787.5 kg rounds. So did the number of swings on offer for 6,700 pairs. In odd jobs 1 to 3,000, the foreman's last joint is at the hook point, and no bar of his is over 80%. With 2,000 finished, the list opened in a second, and typing a number found its job.
- **Random input.** About 9,000 clicks, taps, drags, keys and resizes, with keys pressed during drags, caused no panic. After each, the picture, the heap and the saved crane had the same number of bars.
- **Saved progress.** Text that was cut short at 238 places kept every part before the cut, and gave the notice. Text in the older format, doubled, or with odd characters kept its marks and its open crane. Blocked storage, storage that was full and then freed, and a tab that was frozen while another played all behaved.
- **The screen.** Nine sizes from 320 to 2,560 pixels wide, sorting the table by each column, and shortcuts with the help open. Pushes are drawn red and pulls blue in light, dark and forced colors.

### For the owner to decide

Each was seen, and none loses work or gives a wrong figure.

- **On a phone, one swing's "+" can cover the other's.** At 390 pixels, in job 2, pin 6 m medium on A and 5 m slender on B, up; and 7 m slender on B and 5 m medium on C, right. Hold 6 m stout on A and 4 m slender on D. A tap on the middle of the upper mark swings the pair down. It takes a nearly flat pair, about 1 in 1,700 of those tried, and the panel's buttons still offer both sides.
- **On a phone that's held sideways, the load test plays out of sight.** At 844 by 390, pin any pair in job 1, scroll to "Load test" and press it. The verdict shows, but the crane is above the screen until you scroll back, and the picture is taller than the screen. Upright, it stays in view.
- **At 320 pixels, the heap is wider than the screen.** In job 7 its fourth column reads "4 m mediu", and the page scrolls sideways by 17 pixels. It fits at 344, and the ticket asks only for 390.
