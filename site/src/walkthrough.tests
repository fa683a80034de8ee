// Plays the example in README.md, so that it stays true.
import test_tabs { open_tab }
import ./playing { best }

with test_tabs

const readme: [u8] = embed "../../README.md"

// The parts of a line that are between two of these marks.
fn marked(line: Str, mark: Str) -> List<Text> {
  parts = line.split_text(mark).list()
  List.filled_by(parts.size / 2, i => "{parts[2 * i + 1]}")
}

// Each numbered step has what to pick in bold, and what the page then says in quotes.
test "job 1 is finished just as README.md shows" {
  text = readme.utf8() else panic("it isn't text")
  steps = text.lines().filter(line => line.cut('.').0.to_int() is not none)
  expect steps.size == 11

  tab = open_tab("/")
  for step in steps {
    (pick, said) = (marked(step, "**")[0], marked(step, "\""))
    tab.click(if pick.contains(" m ") { "{pick} bar" } else { pick })
    expect not said.is_empty() and said.all(sentence => tab.is_visible(sentence))
  }

  expect best(tab) == "4 bars ★"
}
