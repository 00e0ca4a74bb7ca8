// The page's address, which can name a puzzle or a challenge.
import browser
import router
import widgets/toasts
import ../rules/arrangement { Arrangement }
import ../rules/challenges { Challenge }
import ../rules/lineup { Lineup }
import ../rules/link
import ../rules/puzzle { Puzzle }
import ../rules/scorecard { Scorecard }
import ../rules/tour

// An address that names a challenge names no puzzle, even if the challenge is a bad one.
pub fn is_challenge() -> Bool { router.query("challenge") is not none }

pub fn linked_lineup() -> Lineup? { link.read_lineup(try router.query("challenge")) }

// Marks that can't be read are ignored, with a notice.
pub fn linked_marks() -> Scorecard? {
  marks = link.read_scorecard(try router.query("marks"))
  if marks is none {
    toasts.show("The marks in that link can't be read, so they've been ignored.", kind: :warning)
  }

  marks
}

pub fn linked_puzzle() -> Puzzle? {
  if is_challenge() { return none }
  arrangement = try link.read_code(try router.query("puzzle"))
  Puzzle(arrangement) catch _ { return none }
}

task warn_of_bad_link {
  if router.query("puzzle") is not none and not is_challenge() and linked_puzzle() is none {
    toasts.show("That link isn't a puzzle that can be played, so here's the tour.", kind: :warning)
  }
}

// A reload keeps a puzzle from free play. On the tour, it goes on from where the player has got to.
pub fn follow(arrangement: Arrangement) {
  if tour.index_of(arrangement) is none {
    router.replace("/?puzzle={link.code_for(arrangement)}")
  } else {
    router.replace("/")
  }
}

// A friend's marks are left out, or they'd be on show, and a reload would undo a later friend's.
pub fn follow_challenge(lineup: Lineup) {
  router.replace(Href.on_this_site(link.path_to(lineup)) else panic("the path leaves the site"))
}

pub fn copy_puzzle_link(arrangement: Arrangement) {
  copy_link("/?puzzle={link.code_for(arrangement)}", "this puzzle, without the answer")
}

pub fn copy_challenge_link(played: Challenge) {
  rest = if played.next_index() is none { "with your marks to beat" } else { "without the answers" }
  copy_link(link.path_to_share(played), "this challenge, {rest}")
}

action copy_link(path: Text, opened: Text) {
  skip if running

  url = "{window.location.origin}{path}"
  if await Clipboard.write(url) {
    toasts.show("Link copied. It opens {opened}.", kind: :success)
  } else {
    toasts.show("This browser wouldn't copy the link. It's {url}", kind: :warning, duration: 0s)
  }
}
