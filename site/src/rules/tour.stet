// The puzzles that the game begins with, in order. Each one builds on the last, or upsets it.
import ./arrangement { Arrangement, Ratio, Reach, Track }
import ./puzzle { Puzzle }

pub table Chapter | title: Str {
  roads           | "On the road"
  hills           | "Over hills"
  rings           | "Inside rings"
  wheels          | "Around wheels"
}

// The lesson is only shown once the wheel has rolled.
pub data Level { title: Text, arrangement: Arrangement, lesson: Text }

pub fn Level.chapter(self) -> Chapter {
  match @arrangement.track {
    :road(_) => :roads
    :hills(_, _) => :hills
    :ring(_) => :rings
    :wheel(_) | :peg(_) => :wheels
  }
}

pub fn Level.puzzle(self) -> Puzzle {
  Puzzle(@arrangement) catch _ { panic("the tour has an unfair level") }
}

pub fn index_of(arrangement: Arrangement) -> Int? {
  levels.find_where(it => it.arrangement == arrangement)
}

pub fn has_one_like(arrangement: Arrangement) -> Bool {
  levels.any(it => arrangement.is_like(it.arrangement))
}

fn level(title: Str, track: Track, reach: Reach, lesson: Str) -> Level {
  Level { title, arrangement: Arrangement { track, reach }, lesson }
}

pub const levels: List<Level> = [
  level(
    "A spot on a tire",
    :road(2),
    4,
    "The bottom of a rolling tire is standing still. So the dot dives, stops dead and climbs again.",
  ),
  level(
    "The axle",
    :road(3),
    0,
    "The hub is always one radius above the road, which is the whole point of a wheel.",
  ),
  level(
    "A reflector on a spoke",
    :road(2),
    2,
    "Inside the rim, the dot slows down but never stops. The sharp points soften into valleys.",
  ),
  level(
    "A train wheel's flange",
    :road(2),
    6,
    "Below the rail, the dot runs backward. Part of every train is always heading the wrong way.",
  ),
  level(
    "Over the hill",
    :hills(3, 1),
    4,
    "The arches ride the slope, and each sharp point meets the ground at a right angle.",
  ),
  level(
    "A bumpy ride",
    :hills(3, 2),
    0,
    "The hub doesn't copy the ground. It swings wide over the tops and turns tightly in the dips.",
  ),
  level(
    "The mountain railway",
    :hills(3, 2),
    7,
    "There's one loop for each turn of the wheel, however many hills there are.",
  ),
  level(
    "Three to one",
    :ring(Ratio { track: 3, wheel: 1 }),
    4,
    "The rim fits around the ring three times, so the dot touches down three times.",
  ),
  level(
    "Two to one",
    :ring(Ratio { track: 2, wheel: 1 }),
    4,
    "Two circular motions cancel exactly. The astronomer al-Tusi described this in 1247.",
  ),
  level(
    "In from the rim",
    :ring(Ratio { track: 2, wheel: 1 }),
    2,
    "The rim draws a line and the hub draws a circle. Every dot between them draws an ellipse.",
  ),
  level(
    "Four to one",
    :ring(Ratio { track: 4, wheel: 1 }),
    2,
    "Two circles have all but drawn a square. Each corner is where the dot comes nearest the ring.",
  ),
  level(
    "Reaching out",
    :ring(Ratio { track: 4, wheel: 1 }),
    6,
    "As on the railway, the dot runs backward beyond the track. Here that puts the loops outside.",
  ),
  level(
    "Five to two",
    :ring(Ratio { track: 5, wheel: 2 }),
    4,
    "The dot lands every two fifths of a lap, so it takes two laps and five points to get home.",
  ),
  level(
    "Two coins",
    :wheel(Ratio { track: 1, wheel: 1 }),
    4,
    "The dot touches down just once, and yet the coin spins twice. Wind it slowly, and count.",
  ),
  level(
    "A smaller coin",
    :wheel(Ratio { track: 2, wheel: 1 }),
    4,
    "You've seen half of it before: it's the bright curve that sunlight makes in a cup.",
  ),
  level(
    "The snail",
    :wheel(Ratio { track: 1, wheel: 1 }),
    7,
    "Push the dot past the rim, and the cardioid's one sharp point opens into a loop.",
  ),
  level(
    "A wandering planet",
    :wheel(Ratio { track: 5, wheel: 1 }),
    8,
    "Ptolemy used circles on circles like this to explain why planets sometimes go backward.",
  ),
  level(
    "The hula hoop",
    :peg(Ratio { track: 3, wheel: 4 }),
    2,
    "A hoop turns the rule inside out. Here it's the dots within the rim that make loops.",
  ),
]
