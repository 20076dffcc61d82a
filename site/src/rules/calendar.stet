// The kennel's months are counted from the March when it opened.
pub type Season = spring | summer | autumn | winter

const names: List<Text> = [
  "March", "April", "May", "June", "July", "August", "September", "October", "November", "December",
  "January", "February",
]

pub fn month_name(month: Int) -> Text { names[month.floor_mod(12)] }
pub fn date_of(month: Int) -> Text { "{month_name(month)}, year {(month + 2).floor_div(12) + 1}" }
pub fn season_of(month: Int) -> Season { Season.all[month.floor_mod(12) / 3] }
pub fn is_christmas(month: Int) -> Bool { month.floor_mod(12) == 9 }

pub fn age_text(months: Int) -> Text {
  if months == 0 { return "Newborn" }
  if months < 24 { "{months.with_noun("month", "months")} old" } else { "{months / 12} years old" }
}

expect date_of(9) == "December, year 1" and date_of(10) == "January, year 2"
expect season_of(2) == :spring and season_of(11) == :winter and is_christmas(21)
expect [0, 1, 23, 24].map(age_text) == ["Newborn", "1 month old", "23 months old", "2 years old"]
