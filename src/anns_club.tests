// The small club that many scenes start from, on March 1, 2027.
//
// The cover is 2. Cy, Di, Ed and Gus are approved to drive, and Ann, Bo and Flo aren't. Ann has
// entered Mia, Leo, Zoe, Sam and Kit, in that order. All the mail about that has gone.
import test_tabs { BrowserTab }
import server/scenarios { TestClient, day, move_clock, wait }
import ./harbor
import ./scenes {
  add_boat, approved, boat, crewed_boat, enter_all, invited, keep_sign_ups_for, names, set_cover,
  set_day, signed_in, take_seat,
}

pub data Club {
  organizer: TestClient,
  ann: TestClient,
  bo: TestClient,
  cy: TestClient,
  di: TestClient,
  ed: TestClient,
  flo: TestClient,
  gus: TestClient,
}

// Cy drives Tern with Bo, and Gull is empty. So Mia and Leo are afloat. There's no day.
pub fn one_crew() -> Club {
  (cy, bo) = crewed_boat("Tern", "Cy", "Bo")
  club = Club {
    organizer: signed_in("organizer"),
    ann: invited("Ann").0,
    bo,
    cy,
    di: approved("Di").0,
    ed: approved("Ed").0,
    flo: invited("Flo").0,
    gus: approved("Gus").0,
  }

  _ = add_boat(club.organizer, "Gull")
  set_cover(club.organizer, 2)
  enter_all(club.ann, ["Mia", "Leo", "Zoe", "Sam", "Kit"])
  club
}

// Di also drives Gull with Ed, and Skua is empty. So only Kit waits. "" stands for no day.
pub fn two_crews(racing_on: Str = "") -> Club {
  club = one_crew()
  _ = add_boat(club.organizer, "Skua")
  take_seat(club.di, "Gull", :driver)
  take_seat(club.ed, "Gull", :helper)
  set_day(club.organizer, racing_on)
  club
}

// Sets the day to March 6, and goes on to March 8. Returns the Set up in which she saved it.
pub fn Club.finish(self) -> BrowserTab {
  office = @organizer.open_tab("/setup")
  keep_sign_ups_for(office, "2027-03-06")
  wait(20s)
  move_clock(day * 7)
  office
}

// A boat's driver and its helper, with "-" for an empty seat, and then its flock.
pub fn Club.aboard(self, boat_name: Str) -> Text {
  shown = boat(@ann, boat_name)
  people = shown.berths.map(it => if it.occupant is :crew(one) { one.name } else { "-" })
  (people + names(shown.flock)).join(" ")
}

pub fn Club.standing_by(self) -> List<Text> {
  @ann.send(Server.harbor.get()).standbys.map(it => "{it.name} {it.offer.wording}")
}
