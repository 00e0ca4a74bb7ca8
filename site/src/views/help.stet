// A dialog that explains the marks and the keys.
import widgets/dialog
import widgets/shortcuts
import ../state/commands

pub view Help(on.close) {
  <dialog.Dialog class="help" aria-label="How it works" on.close={on.close()}>
    <h2 tabindex="-1" autofocus>"How it works"</h2>
    <p>
      <strong>"Closeness"</strong>
      " is how much of the real path you covered, times how much of your ink kept to it. "
      "Anywhere in its glow is close enough. Time never counts, but a very quick stroke can cut "
      "its corners. Such a stroke is dashed, with a warning, so that you can undo it and go slower."
    </p>
    <p>
      <strong>"Loops and points"</strong>
      " gives half the credit for drawing each one, and half for putting it near the right place. "
      "Extras count against you, and with ink for less than a fifth of the journey it's 0. "
      "As you sketch, a circle shows each loop that's been seen, and a "
      "diamond each sharp point. A loop has to cross itself, and strokes that meet are joined. "
      "Going over your own ink adds nothing, but turning back without lifting makes a sharp point."
    </p>
    <p>
      <strong>"One star"</strong>
      " takes a closeness of 30. Two take 50 in both marks, and three take 80 in both."
    </p>
    <p>
      <strong>"The eraser"</strong>
      " mends part of a stroke. Turn it on, and drag or tap to rub out the ink inside its circle. "
      "What's left counts as if you had drawn only that, and Undo takes back a whole rub. Turn it "
      "off to draw again. While it's on, "
      <kbd>"↑"</kbd>
      " rubs where it would have drawn."
    </p>
    <p>
      <strong>"An unfinished sketch"</strong>
      " is kept until you roll the wheel: one for each level, one for each challenge, and one for "
      "the last other puzzle that you drew on."
    </p>
    <p>
      <strong>"A challenge"</strong>
      " is five puzzles with one go at each, which counts from when you roll the wheel. You can "
      "leave and come back: the last ten that you started are under Challenge. Copy link shares "
      "one, with your marks once all five are handed in. A friend's marks show after your own, and "
      "the winner has the most stars, and then the highest total. It's all on trust."
    </p>
    <p>
      <strong>"To draw by keyboard,"</strong>
      " tab to the board. " <kbd>"↑"</kbd> " draws ahead, " <kbd>"←"</kbd> " and " <kbd>"→"</kbd>
      " steer, "
      <kbd>"Space"</kbd>
      " ends a stroke, and "
      <kbd>"Shift ↑"</kbd>
      " moves without drawing."
    </p>
    <shortcuts.Sheet commands={commands.all}/>
    <footer><button on.click={on.close()}>"Close"</button></footer>
  </dialog.Dialog>
}
