// Who is invited, and where their post goes.

// Each house has one mailbox, which its households share. The goose and the goat have mailboxes
// too, though nobody means to invite them.
pub table Mailbox | title: Str    | color: Literal {
  heart           | "Heart House" | "#e0475b"
  sun             | "Sun Terrace" | "#f0a818"
  leaf            | "Leaf Lodge"  | "#48a85a"
  anchor          | "Anchor Quay" | "#3b8fe0"
  moon            | "Moon Court"  | "#a070e0"
  star            | "Star Mews"   | "#f58fc0"
  goose           | "The goose"   | "#8d9a9c"
  goat            | "The goat"    | "#8d9a9c"
}

pub fn Mailbox.is_house(self) -> Bool { self != :goose and self != :goat }

pub table Household | surname: Str | home: Mailbox {
  abara             | "Abara"      | :heart
  bloom             | "Bloom"      | :heart
  costa             | "Costa"      | :heart
  doyle             | "Doyle"      | :heart
  endo              | "Endo"       | :sun
  finch             | "Finch"      | :sun
  gupta             | "Gupta"      | :sun
  haas              | "Haas"       | :sun
  iqbal             | "Iqbal"      | :leaf
  joyce             | "Joyce"      | :leaf
  kim               | "Kim"        | :leaf
  lopez             | "Lopez"      | :leaf
  moss              | "Moss"       | :anchor
  novak             | "Novak"      | :anchor
  osei              | "Osei"       | :anchor
  patel             | "Patel"      | :anchor
  quinn             | "Quinn"      | :moon
  rossi             | "Rossi"      | :moon
  sato              | "Sato"       | :moon
  tran              | "Tran"       | :moon
  usman             | "Usman"      | :star
  vega              | "Vega"       | :star
  wolfe             | "Wolfe"      | :star
  young             | "Young"      | :star
}

pub fn Mailbox.households(self) -> List<Household> {
  Household.all.filter(household => household.home == self)
}
