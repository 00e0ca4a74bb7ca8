import test_tabs { css }
import ../page_helpers { draw, open_game, strokes }

with test_tabs

test "a puzzle that's built is the one that's played" {
  tab = open_game()
  tab.click("Build your own")
  tab.click("Hills")
  tab.type("Turns", "2")
  tab.type("Number of hills", "3")
  tab.type("Dot", "6")
  tab.click("Play it")
  expect tab.texts(css(".question")) == [
    "The wheel turns twice over 3 hills. The dot is half a radius past the rim. Where does it go?",
  ]
  expect not tab.is_visible(css("dialog"))
}

test "one that doesn't fit, or whose loops are too small, is refused with the reason" {
  tab = open_game()
  tab.click("Build your own")
  tab.type("Dot", "5")
  expect tab.texts(css(".outcome")) == ["Its loops would be too small to draw. Try moving the dot."]
  expect tab.is_disabled("Play it")
  tab.type("Rolling size", "5")
  expect tab.texts(css(".outcome")) == ["The wheel has to be smaller than its ring."]
  tab.click("Peg")
  expect tab.texts(css(".outcome")) == ["The hoop has to be larger than its peg."]
  tab.type("Fixed size", "4")
  tab.type("Dot", "4")
  tab.click("Play it")
  expect tab.address() == "/?puzzle=peg-4-5-4"
}

test "leaving the workshop keeps both the sketch and the design" {
  tab = open_game()
  draw(tab, [(0, 0), (90, 0)])
  tab.click("Build your own")
  tab.type("Fixed size", "7")
  tab.press("escape")
  expect strokes(tab) == 1
  tab.click("Build your own")
  expect tab.value("Fixed size") == "7"
}
