// The page's address, which can name a puzzle or a challenge.
import browser
import router
import widgets/toasts
import ../rules/arrangement { Arrangement }
import ../rules/challenges { Challenge }
import ../rules/lineup { Lineup, is_fair }
import ../rules/link
import ../rules/puzzle { Puzzle }
import ../rules/scorecard { Scorecard }
import ../rules/tour
import ./challenge

// An address that names a challenge names no puzzle, even if the challenge is a bad one.
fn names_challenge() -> Bool { router.query("challenge") is not none }

pub fn linked_puzzle() -> Puzzle? {
  if names_challenge() { return none }
  arrangement = try link.read_code(try router.query("puzzle"))
  Puzzle(arrangement) catch _ { return none }
}

fn linked_lineup() -> Lineup? {
  lineup = try link.read_lineup(try router.query("challenge"))
  if is_fair(lineup) { lineup } else { none }
}

// Marks that can't be read are ignored, with a notice.
fn linked_marks() -> Scorecard? {
  marks = link.read_scorecard(try router.query("marks"))
  if marks is none {
    warn("The marks in that link can't be read, so they've been ignored.")
  }

  marks
}

// By now the page has opened on the linked puzzle, or else on the tour.
task open_link {
  if linked_lineup() is some(lineup) {
    challenge.open(lineup, linked_marks())
  } else if names_challenge() {
    warn("That link isn't a challenge that can be played, so here's the tour.")
  } else if router.query("puzzle") is not none and linked_puzzle() is none {
    warn("That link isn't a puzzle that can be played, so here's the tour.")
  }
}

fn warn(notice: Str) { toasts.show(notice, kind: :warning) }

// A reload keeps a puzzle from free play. On the tour, it goes on from where the player has got to.
pub fn follow_puzzle(arrangement: Arrangement) {
  show(if tour.index_of(arrangement) is none { link.path_to_puzzle(arrangement) } else { "/" })
}

// A friend's marks are left out, or they'd be on show, and a reload would undo a later friend's.
pub fn follow_challenge(lineup: Lineup) { show(link.path_to_challenge(lineup)) }

fn show(path: Str) {
  router.replace(Href.on_this_site(path) else panic("the path leaves the site"))
}

pub fn copy_puzzle_link(arrangement: Arrangement) {
  copy_link(link.path_to_puzzle(arrangement), "this puzzle, without the answer")
}

pub fn copy_challenge_link(played: Challenge) {
  rest = if played.next_index() is none { "with your marks to beat" } else { "without the answers" }
  copy_link(link.path_to_share(played), "this challenge, {rest}")
}

action copy_link(path: Text, opened: Text) {
  skip if running

  url = "{window.location.origin}{path}"
  if await Clipboard.write(url) {
    toasts.show("Link copied. It opens {opened}.", kind: :success)
  } else {
    toasts.show("This browser wouldn't copy the link. It's {url}", kind: :warning, duration: 0s)
  }
}
