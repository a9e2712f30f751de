// The example in README.md, step by step. Change the two together.
import test_tabs { BrowserTab, css, wait }
import ./helpers { begin_monday, dawn_of, has_just, spare, text_of, was_blown }
import ./rules/rope { rope }
import ./rules/solids { Solid }

with test_tabs

fn follow_the_example(tab: BrowserTab, is_cone: Bool) {
  // A reader doesn't pause at once.
  wait(1s)
  tab.press("p")
  expect text_of(tab, "#advice").starts_with("Time has stopped.")

  for key in ["shift+up", "shift+up", "shift+left", "enter"] { tab.press(key) }
  for key in ["shift+right", "shift+right", "enter"] { tab.press(key) }
  expect spare(tab) == "7 of 8 ropes" and has_just(tab, [rope(20, 8, 28, 8)])

  for key in ["shift+left", "s", "down", "enter"] { tab.press(key) }
  expect has_just(tab, [rope(20, 9, 28, 9)])

  tab.press("p")
  wait(4s)
  tab.press("p")
  expect text_of(tab, ".coral h2") == "Visitor 1 of 3"
  expect text_of(tab, ".coral button") == "Finger | Sphere | Cone | Ring"

  for key in ["shift+up", "w", "enter"] { tab.press(key) }
  expect was_blown(tab)

  tab.click("Cone")
  expect text_of(tab, ".coral .caption")
    == if is_cone {
      "Named! The dashed line shows all it will yet cover."
    } else {
      "Not a cone. Try again in 4 s."
    }

  tab.press("r")
  expect spare(tab) == "8 of 8 ropes"

  for key in ["p", "h"] { tab.press(key) }
  wait(21s)
  expect text_of(tab, ".report h2") == "Monday, at dusk" and tab.count(css(".gallery button")) == 3
}

test "the README's first Monday goes as it says, whichever solid comes first" {
  set_time_limit(4m)
  first = each(Solid.finger, Solid.sphere, Solid.cone, Solid.ring)
  tab = begin_monday()
  while dawn_of(tab, :monday).visits[0].visitor.solid != first {
    for button in ["The week", "Leave", "Begin Monday"] { tab.click(button) }
  }

  follow_the_example(tab, is_cone: first == :cone)
}
