// The loads of pots that the player unbricks, one for each market day.
import ./geometry { Area }
import ./pot { Heat, Millimeters, degree }

// Widths are in half bricks, and heights in courses. Every price is even, so that it can be halved.
pub table Form | width: Int | height: Int | price: Int {
  cup          | 2          | 2           | 8
  bowl         | 3          | 2           | 12
  jug          | 2          | 3           | 16
  bottle       | 2          | 3           | 18
  vase         | 2          | 3           | 22
  teapot       | 3          | 2           | 26
  crock        | 3          | 3           | 30
  urn          | 3          | 3           | 40
}

pub table Shelf | course: Int {
  bottom        | 1
  middle        | 4
  top           | 7
}

pub table Glaze | title: Str {
  celadon       | "Celadon"
  cobalt        | "Cobalt"
  oxblood       | "Oxblood"
  honey         | "Honey"
  ivory         | "Ivory"
  tenmoku       | "Tenmoku"
}

// A pot as it was packed into the kiln.
pub data Piece { glaze: Glaze, form: Form, thickness: Millimeters, shelf: Shelf, left: Int }

pub fn Piece.title(self) -> Text { "{@glaze.title} {@form.name}" }

pub fn Piece.area(self) -> Area {
  Area {
    left: F64(@left),
    bottom: F64(@shelf.course),
    width: F64(@form.width),
    height: F64(@form.height),
  }
}

// `minutes` is the time until market, and `heat` is that of every pot at the start.
pub table Firing | title: Str       | minutes: Int | heat: Heat {
  first_light    | "First light"    | 120          | 700 * degree
  kitchen_ware   | "Kitchen ware"   | 130          | 820 * degree
  top_heavy      | "Top-heavy"      | 140          | 900 * degree
  overslept      | "Overslept"      | 100          | 860 * degree
  great_fair     | "The great fair" | 165          | 960 * degree
}

pub table advice(firing: Firing) -> Str {
  :first_light  => "Three forgiving pots. Open the top, then pull one low brick and watch the draft."
  :kitchen_ware => "The crock is thick. Keep the draft on the other side until it has lost its glow."
  :top_heavy    => "The thickest pots are on the top shelf, just where the heat wants to leave."
  :overslept    => "It's late, but these pots are thin. Be bold with the low bricks."
  :great_fair   => "A full kiln at its hottest, with the year's best urn in the middle of it."
}

pub fn Firing.next(self) -> Firing? { Firing.all.get(Int(self) + 1) }

fn piece(glaze: Glaze, form: Form, thickness: Millimeters, shelf: Shelf, left: Int) -> Piece {
  Piece { glaze, form, thickness, shelf, left }
}

pub fn Firing.pieces(self) -> List<Piece> {
  match self {
    :first_light => [
      piece(:celadon, :bowl, 3, :top, 3),
      piece(:cobalt, :jug, 5, :top, 7),
      piece(:honey, :teapot, 7, :middle, 5),
    ]
    :kitchen_ware => [
      piece(:ivory, :cup, 3, :top, 3),
      piece(:cobalt, :bowl, 4, :top, 6),
      piece(:oxblood, :teapot, 6, :middle, 2),
      piece(:celadon, :jug, 5, :middle, 8),
      piece(:honey, :crock, 11, :bottom, 1),
    ]
    :top_heavy => [
      piece(:tenmoku, :crock, 12, :top, 2),
      piece(:oxblood, :vase, 9, :top, 7),
      piece(:celadon, :bottle, 6, :middle, 5),
      piece(:ivory, :teapot, 5, :middle, 8),
      piece(:cobalt, :bowl, 4, :bottom, 2),
      piece(:honey, :cup, 3, :bottom, 8),
    ]
    :overslept => [
      piece(:cobalt, :cup, 2, :top, 3),
      piece(:ivory, :vase, 5, :top, 7),
      piece(:celadon, :teapot, 4, :middle, 1),
      piece(:oxblood, :bowl, 3, :middle, 7),
      piece(:tenmoku, :bottle, 7, :bottom, 5),
    ]
    :great_fair => [
      piece(:ivory, :teapot, 5, :top, 2),
      piece(:cobalt, :vase, 7, :top, 7),
      piece(:honey, :jug, 6, :middle, 1),
      piece(:oxblood, :urn, 13, :middle, 4),
      piece(:celadon, :bottle, 5, :middle, 9),
      piece(:tenmoku, :crock, 10, :bottom, 2),
      piece(:cobalt, :bowl, 4, :bottom, 7),
    ]
  }
}
