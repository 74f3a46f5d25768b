// How a sheet's figures are put into words.
import ../garden { turns_a_second }
import ../rules/sheet { Sheet }

pub fn seconds(age: Size) -> Text {
  if age % turns_a_second == 0 { return "{age / turns_a_second} s" }
  "{(F64(age) / turns_a_second).to_fixed(1)} s"
}

pub fn meters(mm: F64) -> Text {
  "{(mm / 1000.0).to_fixed(if mm < 1000.0 { 2 } else { 1 })} m"
}

pub fn centimeters(mm: F64) -> Text { "{(mm / 10.0).to_fixed(0)} cm" }

pub fn ending(sheet: Sheet) -> Text { "{sheet.fate.title} at {seconds(sheet.diary.last_age())}" }

pub fn name_of(sheet: Sheet) -> Text { "{sheet.species.title}, {ending(sheet).lower_ascii()}" }

expect [0, 180, 185].map(age => seconds(age)) == ["0 s", "30 s", "30.8 s"]
