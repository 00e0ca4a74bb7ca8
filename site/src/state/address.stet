// The page's address, which can name a puzzle or a challenge.
import browser
import router
import widgets/toasts
import ../rules/arrangement { Arrangement }
import ../rules/lineup { Lineup }
import ../rules/link
import ../rules/puzzle { Puzzle }
import ../rules/tour

// An address that names a challenge names no puzzle, even if the challenge is a bad one.
pub fn is_challenge() -> Bool { router.query("challenge") is not none }

pub fn linked_lineup() -> Lineup? { link.read_lineup(try router.query("challenge")) }

pub fn linked_puzzle() -> Puzzle? {
  if is_challenge() { return none }
  arrangement = try link.read_code(try router.query("puzzle"))
  Puzzle(arrangement) catch _ { return none }
}

task warn_of_bad_link {
  if router.query("puzzle") is not none and not is_challenge() and linked_puzzle() is none {
    toasts.show("That link isn't a puzzle that can be played, so here's the tour.", kind: :warning)
  }
}

// A reload keeps a puzzle from free play. On the tour, it goes on from where the player has got to.
pub fn follow(arrangement: Arrangement) {
  if tour.index_of(arrangement) is none {
    router.replace("/?puzzle={link.code_for(arrangement)}")
  } else {
    router.replace("/")
  }
}

// A hole in an Href would turn each comma into %2C.
pub fn follow_challenge(lineup: Lineup) {
  path = "/?challenge={link.codes_for(lineup)}"
  router.replace(Href.on_this_site(path) else panic("the path leaves the site"))
}

pub action copy_link(arrangement: Arrangement) {
  skip if running

  url = "{window.location.origin}/?puzzle={link.code_for(arrangement)}"
  if await Clipboard.write(url) {
    toasts.show("Link copied. It opens this puzzle, without the answer.", kind: :success)
  } else {
    toasts.show("This browser wouldn't copy the link. It's {url}", kind: :warning, duration: 0s)
  }
}
