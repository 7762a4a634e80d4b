import tasks
import test_tabs { BrowserTab, css }
import server/scenarios { TestClient, checkpoint, kill, start, wait }
import ./anns_club { Club, two_crews }
import ./drivers
import ./harbor
import ./main { play }
import ./people
import ./regatta
import ./scenes {
  as_listed, as_shown, beach, empty_seat, id_of, in_boat, invited, joined, mailed, rename, stand_by,
  swap, take_seat, told,
}

with scenarios, test_tabs

// Each boat's driver and helper. It checks that no child has moved.
fn crews(club: Club) -> List<Text> {
  (tern, gull, skua) = (club.aboard("Tern"), club.aboard("Gull"), club.aboard("Skua"))
  expect tern.ends_with(" Mia Leo") and gull.ends_with(" Zoe Sam") and beach(club.ann) == ["Kit"]
  [tern.replace(" Mia Leo", ""), gull.replace(" Zoe Sam", ""), skua]
}

const at_first: List<Text> = ["Cy Bo", "Di Ed", "- -"]

fn another_organizer(club: Club) -> TestClient {
  (olga, id) = invited("Olga")
  club.organizer.send(Server.people.set_organizer(id, true))
  olga
}

test "two trade posts in one boat, and then across two" {
  play(() => {
    club = two_crews()
    var since = checkpoint()
    swap(club.organizer, club.di, club.ed)
    expect crews(club) == ["Cy Bo", "Ed Di", "- -"] and mailed(since) == ["di", "ed"]

    since = checkpoint()
    swap(club.organizer, club.cy, club.di)
    expect crews(club) == ["Di Bo", "Ed Cy", "- -"] and mailed(since) == ["cy", "di"]
  })
}

test "someone who is alone in a boat trades with one of a crew" {
  play(() => {
    club = two_crews()
    take_seat(club.flo, "Skua", :helper)
    swap(club.organizer, club.bo, club.flo)
    expect crews(club) == ["Cy Flo", "Di Ed", "- Bo"]
  })
}

test "a standby who is swapped in leaves the list, and nobody who is swapped out goes on it" {
  play(() => {
    club = two_crews()
    stand_by(club.flo, :help)
    stand_by(club.ann, :help)
    stand_by(club.gus, :help)
    empty_seat(club.bo, "Tern", :helper)
    swap(club.organizer, club.flo, club.bo)
    expect crews(club) == at_first and club.standing_by() == ["Ann to help", "Gus to help"]

    swap(club.organizer, club.cy, club.gus)
    expect crews(club) == ["Gus Bo", "Di Ed", "- -"] and club.standing_by() == ["Ann to help"]

    // Tern still keeps its flock when one of them is replaced.
    empty_seat(club.bo, "Tern", :helper)
    expect crews(club) == ["Gus Ann", "Di Ed", "- -"]
  })
}

test "a swap still works once the regatta is over, and mails nobody" {
  play(() => {
    club = two_crews()
    (_, since) = (club.finish(), checkpoint())
    swap(club.organizer, club.cy, club.di)
    expect crews(club) == ["Di Bo", "Cy Ed", "- -"] and mailed(since).is_empty()
  })
}

// ## Refusals

const not_a_member = "That person isn't a member of the club."

test "only an organizer swaps, and only two different members" {
  play(() => {
    club = two_crews()
    (organizer, seen) = (club.organizer, as_shown(club.organizer, club.bo, club.ed))
    expect as_shown(club.bo, club.bo, club.ed) fails e and e.kind is :forbidden
    expect club.bo.send(Server.swaps.agree(seen)) fails e and e.kind is :forbidden

    (bo, another) = (seen.value.holder, "Choose another member to swap with.")
    expect as_shown(organizer, club.bo, club.bo) fails e and e.message == another
    expect organizer.send(Server.swaps.agree(Seen.of(Swap { holder: bo, chosen: bo }))) fails e
      and e.message == another
    expect swap(organizer, club.flo, club.bo) fails e
      and e.message == "Whoever had that seat no longer has one."

    with_flo = as_shown(organizer, club.bo, club.flo)
    organizer.send(Server.people.remove(as_listed(organizer, id_of(club.flo))))
    expect organizer.send(Server.swaps.agree(with_flo)) fails e and e.message == not_a_member
    expect swap(organizer, club.bo, joined("hal")) fails e and e.message == not_a_member
    expect crews(club) == at_first
  })
}

test "a swap doesn't have anyone drive unapproved, whichever of the two it is" {
  play(() => {
    club = two_crews()
    organizer = club.organizer
    (with_ed, with_gus) =
      (as_shown(organizer, club.ed, club.cy), as_shown(organizer, club.cy, club.gus))
    rename(club.ed, "Ed", "Ted")
    organizer.send(Server.drivers.revoke(as_listed(organizer, id_of(club.gus))))
    wait(20s)
    since = checkpoint()
    for (holder, chosen) in [(copy club.bo, copy club.di), (copy club.cy, copy club.bo)] {
      expect as_shown(organizer, holder, chosen) fails e
        and e.message == "Bo hasn't been approved to drive."
    }

    expect organizer.send(Server.swaps.agree(with_ed)) fails e
      and e.message == "Ted hasn't been approved to drive."
    expect organizer.send(Server.swaps.agree(with_gus)) fails e
      and e.message == "Gus hasn't been approved to drive."
    expect crews(club) == ["Cy Bo", "Di Ted", "- -"] and mailed(since).is_empty()
  })
}

test "a swap is refused if either one's seat has changed since she was shown it" {
  change = each("holder left", "chosen left", "chosen sat down", "swapped back")
  play(() => {
    club = two_crews()
    organizer = club.organizer
    seen =
      as_shown(organizer, club.bo, if change == "chosen sat down" { club.flo } else { club.ed })
    moved = match change {
      "holder left" => {
        empty_seat(club.bo, "Tern", :helper)
        "Bo"
      }
      "chosen left" => {
        empty_seat(club.ed, "Gull", :helper)
        "Ed"
      }
      "chosen sat down" => {
        take_seat(club.flo, "Skua", :helper)
        "Flo"
      }
      else => {
        for _ in 0..2 { swap(organizer, club.bo, club.ed) }
        "Bo"
      }
    }

    wait(20s)
    (before, since) = (organizer.send(Server.harbor.get()), checkpoint())
    expect organizer.send(Server.swaps.agree(seen)) fails e
      and e.message == "{moved}'s seat has changed since you saw it, so nobody was swapped."
    expect organizer.send(Server.harbor.get()) == before and mailed(since).is_empty()
  })
}

test "a swap isn't refused for a change to someone else's seat" {
  play(() => {
    club = two_crews()
    seen = as_shown(club.organizer, club.bo, club.ed)
    stand_by(club.gus, :drive)
    empty_seat(club.cy, "Tern", :driver)
    club.organizer.send(Server.swaps.agree(seen))
    expect crews(club) == ["Gus Ed", "Di Bo", "- -"]
  })
}

test "when two organizers agree to one swap at the same moment, one is refused" {
  play(() => {
    club = two_crews()
    organizers = [copy club.organizer, another_organizer(club)]
    seen = organizers.map(it => as_shown(it, club.bo, club.ed))
    simulate(only: [], () => {
      since = checkpoint()
      statuses =
        tasks.map_index(2, i => organizers[i].post_call(Server.swaps.agree(seen[i])).status())
      expect statuses.count(it => it < 300) == 1 and statuses.all(it => it < 500)
      expect crews(club) == ["Cy Ed", "Di Bo", "- -"] and mailed(since) == ["bo", "ed"]
    })
  })
}

test "the next regatta doesn't clear a seat that was swapped after she was asked" {
  play(() => {
    club = two_crews()
    asked = club.organizer.send(Server.regatta.setup()).sign_ups
    swap(club.organizer, club.ed, club.flo)
    expect club.organizer.send(Server.regatta.start_next(Seen.of(asked))) fails e
      and e.message.contains("changed since you saw it")
    expect crews(club) == ["Cy Bo", "Di Flo", "- -"]
  })
}

// ## Through the page

fn choose(tab: BrowserTab, name: Str) {
  tab.type("With whom?", name)
  tab.click("{name} ({name.lower_ascii()}@example.com)")
  tab.click("Next")
}

fn ask_to_swap_bo(tab: BrowserTab, name: Str) {
  tab.click("Swap Bo, Tern's helper")
  choose(tab, name)
}

test "she's shown where two helpers would be, and they trade seats only once she agrees" {
  play(() => {
    club = two_crews()
    stand_by(club.flo, :help)
    (tab, since) = (club.organizer.open_tab("/"), checkpoint())
    ask_to_swap_bo(tab, "Ed")
    expect tab.texts(css("dialog :is(h2, p)"))
      == ["Swap Bo and Ed?", "Ed would be Tern's helper, and Bo would be Gull's helper."]
    tab.click("Cancel")
    expect tab.count(css("dialog")) == 0 and crews(club) == at_first and mailed(since).is_empty()

    ask_to_swap_bo(tab, "Ed")
    tab.click("Swap them")
    expect tab.is_visible("They've changed places.")
    expect in_boat(tab, "Tern", ".seat b") == ["Cy", "Ed"]
    expect mailed(since) == ["bo", "ed"]
    expect told("bo", since) == ["You have no dinghy entered.", "You're Gull's helper."]
    expect told("ed", since) == ["You have no dinghy entered.", "You're Tern's helper."]
    kill()
    start([])
    expect crews(club) == ["Cy Ed", "Di Bo", "- -"] and club.standing_by() == ["Flo to help"]
  })
}

test "someone with no seat takes the holder's, and no standby steps in" {
  play(() => {
    club = two_crews()
    stand_by(club.flo, :help)
    (tab, since) = (club.organizer.open_tab("/"), checkpoint())
    ask_to_swap_bo(tab, "Ann")
    expect tab.texts(css("dialog p")) == ["Ann would be Tern's helper, and Bo would have no seat."]
    tab.click("Swap them")
    expect crews(club) == ["Cy Ann", "Di Ed", "- -"] and club.standing_by() == ["Flo to help"]
    expect mailed(since) == ["ann", "bo"]
    expect told("ann", since)?.last() == "You're Tern's helper."
    expect told("bo", since)?.last() == "You have no seat in a safety boat."
  })
}

test "each filled seat has a Swap button for an organizer, even after the day, and for nobody else" {
  play(() => {
    club = two_crews()
    take_seat(club.flo, "Skua", :helper)
    swap_buttons = css("button", text: "Swap")
    expect club.bo.open_tab("/").count(swap_buttons) == 0
    expect club.organizer.open_tab("/").count(swap_buttons) == 5
    _ = club.finish()
    expect club.organizer.open_tab("/").count(swap_buttons) == 5
  })
}

test "she chooses among the other members, and is told at once if one may not drive" {
  play(() => {
    (club, _) = (two_crews(), joined("hal"))
    tab = club.organizer.open_tab("/")
    tab.click("Swap Cy, Tern's driver")
    tab.type("With whom?", "@")
    expect tab.texts(css("[role=option]")).map(it => Text(it.cut(' ').0))
      == ["Ann", "Bo", "Di", "Ed", "Flo", "Gus", "The"]
    choose(tab, "Bo")
    expect tab.has_text(css("dialog"), "Bo hasn't been approved to drive.")
    choose(tab, "Gus")
    tab.click("Swap them")
    expect crews(club) == ["Gus Bo", "Di Ed", "- -"]
  })
}

test "she's told why if the seat changes while the question is open, and nobody is swapped back" {
  is_swapped = each(true, false)
  play(() => {
    club = two_crews()
    (tab, olga) = (club.organizer.open_tab("/"), another_organizer(club))
    ask_to_swap_bo(tab, "Ed")
    if is_swapped { swap(olga, club.bo, club.ed) } else { empty_seat(club.bo, "Tern", :helper) }
    wait(20s)
    before = olga.send(Server.harbor.get())
    tab.click("Swap them")
    expect tab.has_text(
      css("body"),
      "Bo's seat has changed since you saw it, so nobody was swapped.",
    )
    expect olga.send(Server.harbor.get()) == before
  })
}

test "she's told at once if the member whom she chose has been removed" {
  play(() => {
    club = two_crews()
    (tab, olga) = (club.organizer.open_tab("/"), another_organizer(club))
    tab.click("Swap Bo, Tern's helper")
    tab.type("With whom?", "Flo")
    tab.click("Flo (flo@example.com)")
    olga.send(Server.people.remove(as_listed(olga, id_of(club.flo))))
    wait(each(0s, 20s))
    tab.click("Next")
    expect tab.has_text(css("dialog"), not_a_member) and not tab.is_visible("Swap them")
    expect crews(club) == at_first
  })
}

test "she isn't shown a swap with a newcomer or with nobody, and the refusal names no one" {
  play(() => {
    (club, hal) = (two_crews(), joined("hal"))
    (seated, outsider) =
      (id_of(each(club.bo, club.cy)), each(id_of(hal), "nobody", "sample-nobody"))
    for (holder_id, chosen_id) in [(copy seated, copy outsider), (copy outsider, copy seated)] {
      expect club.organizer.send(Server.swaps.preview(holder_id, chosen_id)) fails e
        and e.message == not_a_member
    }

    expect crews(club) == at_first
  })
}

test "a standby who steps in while she's choosing isn't swapped in the holder's place" {
  play(() => {
    club = two_crews()
    stand_by(club.flo, :help)
    tab = club.organizer.open_tab("/")
    tab.click("Swap Bo, Tern's helper")
    empty_seat(club.bo, "Tern", :helper)
    wait(20s)
    choose(tab, "Ed")
    expect tab.has_text(css("dialog"), "Whoever had that seat no longer has one.")
    expect crews(club) == ["Cy Flo", "Di Ed", "- -"]
  })
}

test "the longest names fit in both dialogs on a phone" {
  play(() => {
    (club, long) = (two_crews(), "W".repeat(100))
    rename(club.bo, "Bo", long)
    tab = club.organizer.open_tab("/")
    tab.resize(390, 800)
    tab.click("Swap {long}, Tern's helper")
    expect not tab.overflows_horizontally(css("dialog"))
    choose(tab, "Ed")
    expect tab.has_text(css("dialog"), "would be") and not tab.overflows_horizontally(css("dialog"))
  })
}

test "a swap whose reply is lost is made once" {
  play(() => {
    club = two_crews()
    tab = club.organizer.open_tab("/")
    ask_to_swap_bo(tab, "Ed")
    tab.set_network(:lost_reply(1))
    tab.click("Swap them")
    expect test_tabs.becomes_true(30s, () => tab.is_visible("They've changed places."))
    expect crews(club) == ["Cy Ed", "Di Bo", "- -"]
  })
}
