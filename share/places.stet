// Where a dinghy is. On the beach, the first in line is 1.
pub type Place = afloat | beach(position: Int)

// This finishes a sentence such as "Mia is …".
pub fn Place.wording(self) -> Text {
  match self {
    :afloat => "afloat"
    :beach(position) => "{ordinal(position)} on the beach"
  }
}

fn ordinal(number: Int) -> Text {
  match (number % 100, number % 10) {
    (11..=13, _) => "{number}th"
    (_, 1) => "{number}st"
    (_, 2) => "{number}nd"
    (_, 3) => "{number}rd"
    else => "{number}th"
  }
}

expect [1, 2, 3, 4, 11, 12, 13, 21, 112].map(ordinal)
  == ["1st", "2nd", "3rd", "4th", "11th", "12th", "13th", "21st", "112th"]
