// The ticket's cases on stepping in, as the server answers them.
import test_tabs
import server/scenarios { TestClient, checkpoint }
import ./boats { add_boat }
import ./harbor { afloat, beach, boat, names, vacancy }
import ./main { play }
import ./notices { told }
import ./people { id_of, invited }
import ./seats { empty_seat }
import ./standbys { Club, mailed, new_club, stand_by }
import ./sample

with scenarios, test_tabs

// Its driver and its helper, with "-" for an empty seat, and then its flock.
fn aboard(club: Club, boat_name: Str) -> Text {
  shown = boat(club.ann, boat_name)
  crew = shown.berths.map(it => if it.occupant is :crew(crew) { crew.name } else { "-" })
  (crew + names(shown.flock)).join(" ")
}

fn take_seat(member: TestClient, boat_name: Str, post: Post) {
  member.send(Server.seats.take_seat(boat(member, boat_name).id, post))
}

// What an empty seat tells this reader: who would step in beside them, and who would get afloat.
fn promise(reader: TestClient, boat_name: Str, post: Post) -> Text {
  seat = vacancy(reader, boat_name, post)
  ([seat.standby else "nobody"] + names(seat.launches)).join(" ")
}

test "a standby steps in beside the first to board an empty boat, as its seat said" {
  how = each("take", "assign", "move")
  play(() => {
    club = new_club()
    gull = copy boat(club.ann, "Gull").id
    if how == "move" {
      club.di.send(Server.seats.take_seat(add_boat(club.organizer, "Skua"), :helper))
    }

    stand_by(club.flo, :help)
    expect aboard(club, "Gull") == "- -"
    expect promise(club.di, "Gull", :driver) == "Flo Zoe Sam"
    expect promise(club.di, "Gull", :helper) == "nobody"

    since = checkpoint()
    match how {
      "take" => take_seat(club.di, "Gull", :driver)
      "assign" => club.organizer.send(Server.seats.assign(gull, :driver, id_of(club.di)))
      else => club.di.send(Server.seats.move(gull, :driver))
    }

    expect aboard(club, "Gull") == "Di Flo Zoe Sam" and club.standing_by().is_empty()
    expect mailed(since).join(" ") == if how == "assign" { "Ann Di Flo" } else { "Ann Flo" }
    expect told("flo", since) == ["You have no dinghy entered.", "You're Gull's helper."]
  })
}

test "the reader isn't their own standby, and someone who joins the list steps in at once" {
  play(() => {
    club = new_club()
    stand_by(club.di, :drive)
    for post in Post.all {
      expect promise(club.ed, "Gull", post) == "Di Zoe Sam"
      expect promise(club.di, "Gull", post) == "nobody"
    }

    take_seat(club.di, "Gull", :driver)
    expect club.standing_by().is_empty() and afloat(club.ann) == ["Mia", "Leo"]
    since = checkpoint()
    expect club.flo.send(Server.standbys.join(:help)) == "Gull's helper"
    expect aboard(club, "Gull") == "Di Flo Zoe Sam" and mailed(since) == ["Ann"]
  })
}

test "a driver's seat is filled before a helper's in an earlier boat" {
  play(() => {
    club = new_club()
    empty_seat(club.bo, "Tern", :helper)
    take_seat(club.flo, "Gull", :helper)
    expect afloat(club.ann).is_empty()
    stand_by(club.di, :drive)
    expect aboard(club, "Gull") == "Di Flo Mia Leo" and aboard(club, "Tern") == "Cy -"
    stand_by(club.ed, :drive)
    expect aboard(club, "Tern") == "Cy Ed Zoe Sam" and beach(club.ann) == ["Kit"]
  })
}

test "a helper's seat goes to the first who offered only to help, or else to the first" {
  has_helpers = each(true, false)
  play(() => {
    club = new_club()
    stand_by(club.ed, :drive)
    stand_by(club.di, :drive)
    if has_helpers {
      stand_by(club.flo, :help)
      stand_by(club.ann, :help)
    }

    club.organizer.send(
      Server.seats.assign(boat(club.ann, "Gull").id, :driver, seats.approved("Gus").1)
    )
    expect aboard(club, "Gull") == if has_helpers { "Gus Flo Zoe Sam" } else { "Gus Ed Zoe Sam" }
  })
}

test "a standby steps into the sample's half-crewed boat, and into no other" {
  play(() => {
    ((ann, _), (bo, _)) = (invited("ann"), invited("bo"))
    for member in [copy ann, copy bo] { stand_by(member, :help) }
    _ = sample.sample_club()
    expect harbor.crew(ann, "Clementine", :helper).is_me and afloat(ann).size == 18
    expect ann.send(Server.harbor.get()).standbys.map(it => it.name) == ["bo"]
  })
}
