// The least and the most that something could be, such as a length in centimetres or a wait in
// months. Both ends could really happen.
pub data Span { least: Int, most: Int }

pub fn Span.words(self) -> Text {
  if @least == @most { "{@least}" } else { "{@least}–{@most}" }
}

pub fn Span.in_months(self) -> Text {
  if @most == 1 { "1 month" } else { "{@words()} months" }
}

pub spec fn Span.has(self, amount: Int) -> Bool { @least <= amount <= @most }

pub fn Span.plus(self, other: Span) -> Span {
  Span { least: @least + other.least, most: @most + other.most }
}

pub fn Span.or_else(self, other: Span) -> Span {
  Span { least: min(@least, other.least), most: max(@most, other.most) }
}

expect Span { least: 5, most: 12 }.words() == "5–12" and Span { least: 7, most: 7 }.words() == "7"
