"""Plays the built site for the scripts, and reads back what it shows. Places are in the board's units."""
import contextlib, json, time

import chromium

# Each of these ends once the page has been drawn again.
ACTIONS = """
const drawn = () => new Promise((resume) => requestAnimationFrame(() => setTimeout(resume)));

window.press = async (label) => {
  const find = () => [...document.querySelectorAll("button:enabled")]
    .find((button) => button.textContent.trim() == label);
  while (!find()) await drawn();
  find().click();
  await drawn();
};

window.drag = async (places, per_frame) => {
  const board = document.querySelector("#board.open");
  const event = (type, [x, y], coalescedEvents = []) => {
    const pixel = new DOMPoint(x, y).matrixTransform(board.getScreenCTM());
    return new PointerEvent(type, {
      bubbles: true, pointerId: 1, pointerType: "mouse", isPrimary: true,
      clientX: pixel.x, clientY: pixel.y, coalescedEvents,
    });
  };

  board.dispatchEvent(event("pointerdown", places[0]));
  for (let i = 1; i < places.length; i += per_frame) {
    const passed = places.slice(i, i + per_frame);
    const moves = per_frame > 1 ? passed.map((place) => event("pointermove", place)) : [];
    board.dispatchEvent(event("pointermove", passed.at(-1), moves));
  }
  board.dispatchEvent(event("pointerup", places.at(-1)));
  await drawn();
};
"""


class Game:
    def __init__(self, tab, site):
        self.tab, self.site = tab, site

    def visit(self, path):
        self.tab.run("window.is_old = true")
        self.tab.call("Page.navigate", url=self.site + path)
        while not self.tab.run("!window.is_old && document.querySelector('.kicker') != null"):
            time.sleep(0.01)
        self.tab.run(ACTIONS)

    def press(self, label):
        self.tab.run(f"press({json.dumps(label)})")

    def drag(self, places, per_frame=1):
        """Drags the mouse through some places, with so many of them in each frame."""
        self.tab.run(f"drag({json.dumps(places)}, {per_frame})")

    def roll(self):
        self.press("Roll the wheel")
        self.press("Skip to the end")

    def texts(self, selector):
        return self._read_each(selector, "textContent.trim()")

    def paths(self, selector):
        """Gives the places that each <path> goes through."""
        return [
            [[float(number) for number in pair.split()] for pair in commands[1:].split("L")]
            for commands in self._read_each(selector, "getAttribute('d')")
        ]

    def ink(self):
        return self.paths(".ink")

    def marks(self):
        return [int(mark) for mark in self.texts(".mark b")]

    def _read_each(self, selector, part):
        return self.tab.run(f"[...document.querySelectorAll({json.dumps(selector)})].map((it) => it.{part})")


@contextlib.contextmanager
def open_game(path="/"):
    """Opens the game in a window of 1280 by 800, with nothing stored."""
    with chromium.open_tab() as tab:
        tab.call("Emulation.setDeviceMetricsOverride", width=1280, height=800, deviceScaleFactor=1, mobile=False)
        game = Game(tab, chromium.serve_site())
        game.visit(path)
        yield game
