// The five weddings, from the gentlest to the most frantic.
import ./batch { FlipTime }
import ./curve { Point }
import ./guests { Household }
import ./layout { Layout, Sketch, first_gate }
import ./routes

// The time between invitations shrinks from about `first_gap` to about `last_gap`.
pub table Wedding | title: Str          | speed: F64 | flip_ms: FlipTime | first_gap: Int | last_gap: Int {
  elopement       | "The Elopement"     | 110.0      | 800               | 3600           | 2200
  village         | "The Village Hall"  | 122.0      | 650               | 3300           | 2000
  garden          | "The Garden Party"  | 134.0      | 550               | 3100           | 1900
  castle          | "The Castle"        | 146.0      | 450               | 2800           | 1700
  royal           | "The Royal Wedding" | 160.0      | 400               | 2500           | 1450
}

// Each wedding allows less time for a flip than the one before it.
claim Wedding.elopement.flip_ms == 800

claim every wedding: Wedding {
  if wedding.next() is some(next) { next.flip_ms < wedding.flip_ms }
}

const layouts: List<Layout> = Wedding.all.map(wedding => Layout(sketch_of(wedding), wedding.speed))

pub fn Wedding.layout(self) -> read Layout { layouts[Int(self)] }

pub fn Wedding.households(self) -> List<Household> {
  routes.houses(@layout().tangle).flat_map(house => house.households())
}

pub fn Wedding.next(self) -> Wedding? { Wedding.all.get(Int(self) + 1) }

fn gate(at: Point, take left: Sketch, take right: Sketch) -> Sketch {
  :gate(at, false, left, right)
}

fn reversed(at: Point, take left: Sketch, take right: Sketch) -> Sketch {
  :gate(at, true, left, right)
}

fn sketch_of(wedding: Wedding) -> Sketch {
  match wedding {
    :elopement => elopement()
    :village => village()
    :garden => garden()
    :castle => castle()
    :royal => royal()
  }
}

fn elopement() -> Sketch {
  middle = reversed(Point(450, 545), :mailbox(:sun, 380), :mailbox(:leaf, 525))
  west = gate(Point(175, 405), :spring(:left), :mailbox(:heart, 235))
  east = gate(Point(585, 405), middle, :spring(:right))
  gate(first_gate, west, east)
}

fn village() -> Sketch {
  inner_west = gate(Point(290, 520), :mailbox(:heart, 185), :mailbox(:leaf, 445))
  inner_east = reversed(Point(470, 520), :mailbox(:sun, 315), :mailbox(:anchor, 575))
  west = reversed(Point(190, 385), :spring(:left), inner_west)
  east = gate(Point(570, 385), inner_east, :spring(:right))
  gate(first_gate, west, east)
}

fn garden() -> Sketch {
  low = gate(Point(245, 575), :mailbox(:heart, 160), :mailbox(:leaf, 380))
  inner_west = reversed(Point(330, 475), low, :mailbox(:anchor, 490))
  inner_east = gate(Point(510, 515), :mailbox(:sun, 270), :mailbox(:moon, 600))
  west = gate(Point(170, 350), :spring(:left), inner_west)
  east = reversed(Point(590, 375), inner_east, :spring(:right))
  gate(first_gate, west, east)
}

fn castle() -> Sketch {
  low_west = reversed(Point(190, 588), :mailbox(:heart, 143), :mailbox(:sun, 238))
  low_east = gate(Point(570, 588), :mailbox(:moon, 522), :mailbox(:star, 617))
  inner_west = gate(Point(290, 470), low_west, :mailbox(:anchor, 427))
  inner_east = reversed(Point(470, 470), :mailbox(:leaf, 333), low_east)
  west = reversed(Point(160, 350), :spring(:left), inner_west)
  east = gate(Point(600, 350), inner_east, :spring(:right))
  gate(first_gate, west, east)
}

fn royal() -> Sketch {
  low_west = gate(Point(190, 600), :mailbox(:heart, 143), :mailbox(:sun, 238))
  low_east = reversed(Point(570, 600), :mailbox(:moon, 522), :mailbox(:star, 617))
  inner_west = reversed(Point(270, 485), low_west, :mailbox(:anchor, 427))
  inner_east = gate(Point(490, 485), :mailbox(:leaf, 333), low_east)
  west = gate(Point(170, 335), :spring(:left), inner_east)
  east = reversed(Point(590, 335), inner_west, :spring(:right))
  reversed(first_gate, west, east)
}
