// What the page and the server both know about the club and its boats.

pub table Post | label: Str | noun: Str {
  driver       | "Driver"   | "driver"
  helper       | "Helper"   | "helper"
}

pub table Post.other(self) -> Post {
  :driver => :helper
  :helper => :driver
}

// `wording` finishes a sentence such as "Flo is standing by …".
pub table StandbyOffer | wording: Str {
  help                 | "to help"
  drive                | "to drive or help"
}

pub fn StandbyOffer.covers(self, post: Post) -> Bool { self is :drive or post is :helper }

pub table DinghyClass | label: Str {
  optimist            | "Optimist"
  topper              | "Topper"
  tera                | "RS Tera"
  feva                | "RS Feva"
  mirror              | "Mirror"
  ilca                | "ILCA 4"
  other               | "Dinghy"
}

// There's no orange, which is for the safety boats.
pub table SailColor | label: Str | paint: Literal {
  red               | "Red"      | "#e5484d"
  yellow            | "Yellow"   | "#ffd23f"
  green             | "Green"    | "#3fbf6f"
  blue              | "Blue"     | "#5bb4ff"
  purple            | "Purple"   | "#9b5de5"
  pink              | "Pink"     | "#ff7eb6"
  white             | "White"    | "#ffffff"
}

// This goes wherever people are told of racing places, while the sample's members are in the club.
pub const sample_warning =
  "This roster includes the sample club's made-up people, so no racing place is certain."
