// The ticket's cases on swapping two volunteers.
import tasks
import test_tabs
import server/scenarios { TestClient, checkpoint, kill, start, wait }
import ./account { joined }
import ./boats { add_boat }
import ./drivers
import ./harbor { beach }
import ./main { play }
import ./people { as_listed, id_of, invited }
import ./regatta
import ./seats { approved, empty_seat }
import ./standbys { Club, mailed, new_club, rename, stand_by }
import ./stepping_in { aboard, take_seat }

with scenarios, test_tabs

// Cy drives Tern with Bo, Di drives Gull with Ed, and Skua is empty. Returns Gus too, who is
// approved and has no seat.
pub fn two_crews() -> (Club, TestClient) {
  club = new_club()
  _ = add_boat(club.organizer, "Skua")
  take_seat(club.di, "Gull", :driver)
  take_seat(club.ed, "Gull", :helper)
  (club, approved("Gus").0)
}

// Each boat's driver and helper. It checks that no child has moved.
fn crews(club: Club) -> List<Text> {
  (tern, gull, skua) = (aboard(club, "Tern"), aboard(club, "Gull"), aboard(club, "Skua"))
  expect tern.ends_with(" Mia Leo") and gull.ends_with(" Zoe Sam") and beach(club.ann) == ["Kit"]
  [tern.replace(" Mia Leo", ""), gull.replace(" Zoe Sam", ""), skua]
}

const at_first: List<Text> = ["Cy Bo", "Di Ed", "- -"]

fn as_shown(organizer: TestClient, holder: TestClient, chosen: TestClient) -> Seen<Swap> {
  Seen.of(organizer.send(Server.swaps.preview(id_of(holder), id_of(chosen))).swap)
}

pub fn swap(organizer: TestClient, holder: TestClient, chosen: TestClient) {
  organizer.send(Server.swaps.agree(as_shown(organizer, holder, chosen)))
}

fn another_organizer(club: Club) -> TestClient {
  (olga, id) = invited("Olga")
  club.organizer.send(Server.people.set_organizer(id, true))
  olga
}

test "two trade posts in one boat, and then across two" {
  play(() => {
    (club, _) = two_crews()
    wait(20s)
    var since = checkpoint()
    swap(club.organizer, club.di, club.ed)
    expect crews(club) == ["Cy Bo", "Ed Di", "- -"] and mailed(since) == ["Di", "Ed"]

    since = checkpoint()
    swap(club.organizer, club.cy, club.di)
    expect crews(club) == ["Di Bo", "Ed Cy", "- -"] and mailed(since) == ["Cy", "Di"]
  })
}

test "someone who is alone in a boat trades with one of a crew" {
  play(() => {
    (club, _) = two_crews()
    take_seat(club.flo, "Skua", :helper)
    swap(club.organizer, club.bo, club.flo)
    expect crews(club) == ["Cy Flo", "Di Ed", "- Bo"]
  })
}

test "a standby who is swapped in leaves the list, and nobody who is swapped out goes on it" {
  play(() => {
    (club, gus) = two_crews()
    stand_by(club.flo, :help)
    stand_by(club.ann, :help)
    stand_by(gus, :help)
    empty_seat(club.bo, "Tern", :helper)
    swap(club.organizer, club.flo, club.bo)
    expect crews(club) == at_first and club.standing_by() == ["Ann to help", "Gus to help"]

    swap(club.organizer, club.cy, gus)
    expect crews(club) == ["Gus Bo", "Di Ed", "- -"] and club.standing_by() == ["Ann to help"]

    // Tern still keeps its flock when one of them is replaced.
    empty_seat(club.bo, "Tern", :helper)
    expect crews(club) == ["Gus Ann", "Di Ed", "- -"]
  })
}

test "a swap still works once the regatta is over, and mails nobody" {
  play(() => {
    (club, _) = two_crews()
    wait(20s)
    (_, since) = (club.finish(), checkpoint())
    swap(club.organizer, club.cy, club.di)
    expect crews(club) == ["Di Bo", "Cy Ed", "- -"] and mailed(since).is_empty()
  })
}

// ## Refusals

test "only an organizer swaps, and only two different members" {
  play(() => {
    (club, _) = two_crews()
    (organizer, seen) = (club.organizer, as_shown(club.organizer, club.bo, club.ed))
    expect as_shown(club.bo, club.bo, club.ed) fails e and e.kind is :forbidden
    expect club.bo.send(Server.swaps.agree(seen)) fails e and e.kind is :forbidden

    (bo, another) = (seen.value.holder, "Choose another member to swap with.")
    expect as_shown(organizer, club.bo, club.bo) fails e and e.message == another
    expect organizer.send(Server.swaps.agree(Seen.of(Swap { holder: bo, chosen: bo }))) fails e
      and e.message == another
    expect swap(organizer, club.flo, club.bo) fails e and e.message == "Flo no longer has a seat."

    with_flo = as_shown(organizer, club.bo, club.flo)
    organizer.send(Server.people.remove(as_listed(organizer, id_of(club.flo))))
    outsider = "That person isn't a member of the club."
    expect organizer.send(Server.swaps.agree(with_flo)) fails e and e.message == outsider
    expect swap(organizer, club.bo, joined("hal")) fails e and e.message == outsider
    expect crews(club) == at_first
  })
}

test "a swap doesn't have anyone drive unapproved, whichever of the two it is" {
  play(() => {
    (club, gus) = two_crews()
    organizer = club.organizer
    (with_ed, with_gus) = (as_shown(organizer, club.ed, club.cy), as_shown(organizer, club.cy, gus))
    rename(club.ed, "Ed", "Ted")
    organizer.send(Server.drivers.revoke(as_listed(organizer, id_of(gus))))
    wait(20s)
    since = checkpoint()
    for (holder, chosen) in [(copy club.bo, copy club.di), (copy club.cy, copy club.bo)] {
      expect as_shown(organizer, holder, chosen) fails e
        and e.message == "Bo hasn't been approved to drive."
    }

    expect organizer.send(Server.swaps.agree(with_ed)) fails e
      and e.message == "Ted hasn't been approved to drive."
    expect organizer.send(Server.swaps.agree(with_gus)) fails e
      and e.message == "Gus hasn't been approved to drive."
    expect crews(club) == ["Cy Bo", "Di Ted", "- -"] and mailed(since).is_empty()
  })
}

test "a swap is refused if either one's seat has changed since she was shown it" {
  change = each("holder left", "chosen left", "chosen sat down", "swapped back")
  play(() => {
    (club, _) = two_crews()
    organizer = club.organizer
    seen =
      as_shown(organizer, club.bo, if change == "chosen sat down" { club.flo } else { club.ed })
    moved = match change {
      "holder left" => {
        empty_seat(club.bo, "Tern", :helper)
        "Bo"
      }
      "chosen left" => {
        empty_seat(club.ed, "Gull", :helper)
        "Ed"
      }
      "chosen sat down" => {
        take_seat(club.flo, "Skua", :helper)
        "Flo"
      }
      else => {
        for _ in 0..2 { swap(organizer, club.bo, club.ed) }
        "Bo"
      }
    }

    wait(20s)
    (before, since) = (organizer.send(Server.harbor.get()), checkpoint())
    expect organizer.send(Server.swaps.agree(seen)) fails e
      and e.message == "{moved}'s seat has changed since you saw it, so nobody was swapped."
    expect organizer.send(Server.harbor.get()) == before and mailed(since).is_empty()
  })
}

test "a swap isn't refused for a change to someone else's seat" {
  play(() => {
    (club, gus) = two_crews()
    seen = as_shown(club.organizer, club.bo, club.ed)
    stand_by(gus, :drive)
    empty_seat(club.cy, "Tern", :driver)
    club.organizer.send(Server.swaps.agree(seen))
    expect crews(club) == ["Gus Ed", "Di Bo", "- -"]
  })
}

test "when two organizers agree to one swap at the same moment, one is refused" {
  play(() => {
    (club, _) = two_crews()
    organizers = [copy club.organizer, another_organizer(club)]
    seen = organizers.map(it => as_shown(it, club.bo, club.ed))
    wait(20s)
    simulate(only: [], () => {
      since = checkpoint()
      statuses =
        tasks.map_index(2, i => organizers[i].post_call(Server.swaps.agree(seen[i])).status())
      expect statuses.count(it => it < 300) == 1 and statuses.all(it => it < 500)
      expect crews(club) == ["Cy Ed", "Di Bo", "- -"] and mailed(since) == ["Bo", "Ed"]
    })
  })
}

test "the next regatta doesn't clear a seat that was swapped after she was asked" {
  play(() => {
    (club, _) = two_crews()
    asked = club.organizer.send(Server.regatta.setup()).sign_ups
    swap(club.organizer, club.ed, club.flo)
    expect club.organizer.send(Server.regatta.start_next(Seen.of(asked))) fails e
      and e.message.contains("changed since you saw it")
    expect crews(club) == ["Cy Bo", "Di Flo", "- -"]
  })
}
