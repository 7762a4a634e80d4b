import calls { Edit, Seen }
import test_tabs { BrowserTab, css }
import server/scenarios { wait }
import ./anns_club { two_crews }
import ./drivers
import ./main { play }
import ./regatta
import ./scenes {
  add_boat, afloat, as_candidate, beach, boat, crewed_boat, empty_seat, enter_all, entry_of,
  headline, id_of, in_boat, invited, rename, sample_club, shown_on_beach, signed_in, stand_by,
  take_seat,
}
import ./state { Notice, Title }

with scenarios, test_tabs

test "each crewed boat leads its flock, and the rest line up on the beach" {
  play(() => {
    tab = signed_in("organizer").open_tab("/")
    expect headline(tab) == "Each crewed safety boat opens 6 racing places."
    tab.click("Load the sample club")
    expect tab.texts(css(".tally li")) == ["12 afloat", "8 on the beach", "2 of 4 boats crewed"]
    expect headline(tab)
      == "8 children are waiting on the beach. With a helper for Clementine, 6 would get afloat."
    expect in_boat(tab, "Tangerine", ".seat b") == ["Priya Nair", "Tom Ashworth"]
    expect in_boat(tab, "Tangerine", ".flock b")
      == ["Anika", "Oscar", "Ada", "Freja", "Mateo", "Lily"]
    expect in_boat(tab, "Marmalade", ".flock b")
      == ["Rohan", "Isla", "Zayn", "Niamh", "Kuba", "Emeka"]
    expect shown_on_beach(tab)
      == ["Hana", "Alfie", "Callum", "Layla", "Ethan", "Poppy", "Finn", "Zosia"]
    expect tab.texts(css(".position")).join("") == "12345678"
    expect tab.texts(css(".next .position")).join("") == "123456"

    // Anika's sail is pink, and Clementine has only its driver aboard.
    expect tab.attribute(css("[aria-label=Tangerine] li:first-child .sail"), "fill") == "#ff7eb6"
    expect tab.count(css("[aria-label=Clementine] .driver .aboard")) == 1
    expect tab.count(css("[aria-label=Clementine] .helper .aboard")) == 0
    expect tab.count(css(".under-way")) == 2
  })
}

test "an empty seat says whose children it would get afloat, and follows the queue" {
  play(() => {
    (organizer, (ann, _)) = (sample_club(), invited("ann"))
    tab = ann.open_tab("/")
    expect in_boat(tab, "Clementine", ".launches b")
      == ["Hana", "Alfie", "Callum", "Layla", "Ethan", "Poppy"]
    expect in_boat(tab, "Satsuma", ".launches b").is_empty()
    expect in_boat(tab, "Satsuma", ".vacant p") == [
      "Nobody gets afloat until there's a helper too.",
      "Nobody gets afloat until there's a driver too.",
    ]
    expect tab.is_visible(
      "A full crew would launch Yuki Tanaka's Hana, Joe Pritchard's Alfie and Poppy, Fiona MacLeod's Callum, Samir Haddad's Layla, and David Chen's Ethan."
    )

    for sailor in ["Ada", "Alfie", "Layla", "Finn"] {
      organizer.send(Server.entries.withdraw(Seen.of(entry_of(ann, sailor))))
    }

    enter_all(ann, ["Mia"])
    wait(5s)
    expect tab.is_visible("This seat gets 5 children afloat:")
    expect in_boat(tab, "Clementine", ".launches b") == ["Callum", "Ethan", "Poppy", "Zosia", "Mia"]
    expect in_boat(tab, "Clementine", ".launches small")
      == ["Fiona MacLeod's", "David Chen's", "Joe Pritchard's", "Marek Nowak's", "yours"]
  })
}

test "free places are drawn, and the headline says what's needed next" {
  play(() => {
    (ann, bo) = crewed_boat("Puffin", "ann", "bo")
    empty_seat(bo, "Puffin", :helper)
    tab = ann.open_tab("/")
    expect tab.is_visible("Nobody is waiting. This seat opens 6 racing places for later entries.")

    puffin = copy boat(bo, "Puffin").id
    bo.send(Server.seats.take_seat(puffin, :helper))
    enter_all(bo, ["A", "B"])
    wait(5s)
    expect tab.count(css(".free")) == 4
    expect headline(tab) == "Nobody is waiting, and there's room for 4 more."
    enter_all(bo, ["C", "D", "E", "F"])
    wait(5s)
    expect headline(tab) == "Everyone is afloat. The next entry will need another crew."
    enter_all(bo, ["G"])
    wait(5s)
    expect headline(tab)
      == "1 child is waiting on the beach. It will take another safety boat to launch them."
  })
}

test "the headline asks for one volunteer if a standby would step in beside the reader" {
  play(() => {
    club = two_crews()
    tabs = [club.ann.open_tab("/"), club.flo.open_tab("/"), club.gus.open_tab("/")]
    expect_asked_for(tabs, [
      "a driver and a helper",
      "a driver and a helper",
      "a driver and a helper",
    ])
    stand_by(club.flo, :help)
    expect_asked_for(tabs, ["a driver", "a driver and a helper", "a driver"])
    stand_by(club.gus, :drive)
    expect_asked_for(tabs, ["a driver or a helper", "a driver or a helper", "a driver"])
  })
}

fn expect_asked_for(tabs: [BrowserTab], needed: [Str]) {
  wait(5s)
  expect tabs.map(headline)
    == needed.map(it => "1 child is waiting on the beach. With {it} for Skua, 1 would get afloat.")
}

test "the start list has each crew, who races with which boat, and who waits" {
  play(() => {
    organizer = sample_club()
    for sailor in ["Oscar", "Hana", "Alfie", "Callum", "Layla", "Ethan"] {
      organizer.send(Server.entries.withdraw(Seen.of(entry_of(organizer, sailor))))
    }

    tab = organizer.open_tab("/start-list")
    expect tab.texts(css("h2")) == ["Racing (12)", "Waiting on the beach (2)"]
    expect tab.texts(css(".stats div:last-child > *"))
      == ["Marmalade", "6 dinghies", "Grace Okafor (driver), Henrik Lund (helper)"]
    expect tab.texts(css(".racing tr", showing: "Rohan"))
      == ["Rohan 6 ILCA 4 21873 Priya Nair Tangerine"]
    expect tab.texts(css(".racing tr", showing: "Poppy"))
      == ["Poppy 12 RS Feva 7719 Joe Pritchard Marmalade"]
    expect tab.texts(css(".waiting tbody tr > :first-child")) == ["Finn", "Zosia"]

    clementine = copy boat(organizer, "Clementine").id
    organizer.send(Server.seats.take_seat(clementine, :helper))
    wait(5s)
    expect tab.texts(css(".stats dt + dd")) == ["6 dinghies", "6 dinghies", "2 dinghies"]
  })
}

type Entered = Int where 0 <= it <= 250
type Scrolled = Int where 0 <= it <= 10_000

// A browser may print the page just as it stands, so no row can wait to be drawn until it's needed.
test "the start list always has each child once, in order" (count: Entered, scrolled: Scrolled) {
  set_time_limit(2m)
  play(() => {
    organizer = sample_club()
    for i in 0..count { enter_all(organizer, ["Child {i}"]) }
    tab = organizer.open_tab("/start-list")
    tab.resize(1280, 800)
    tab.scroll_by(css("html"), 0.0, F64(scrolled))
    expect tab.texts(css(".racing tbody tr > :first-child")) == afloat(organizer)
    expect tab.texts(css(".waiting tbody tr > :first-child")) == beach(organizer)
  })
}

test "the appeal says which seats are empty, and names no child" {
  play(() => {
    tab = sample_club().open_tab("/")
    tab.click("Copy an appeal for crews")
    copied = tab.copied() else panic("nothing was copied")
    (plea, link) = copied.cut_text(" Take a seat at ")
    expect plea
      == "Spring Junior Regatta: 8 children can't race until we have more safety crews. Clementine needs a helper. Satsuma needs a driver and a helper."
    expect link?.starts_with("http") == true
  })
}

test "an empty boat promises only places while nobody is waiting" {
  play(() => {
    organizer = signed_in("organizer")
    _ = add_boat(organizer, "Puffin")
    expect in_boat(organizer.open_tab("/"), "Puffin", ".vacant p") == [
      "Nobody is waiting. With a helper too, it opens 6 racing places.",
      "Nobody is waiting. With a driver too, it opens 6 racing places.",
    ]
  })
}

test "what a reader may do about an empty seat is sent as its offer" {
  play(() => {
    reply = sample_club().post_call(Server.harbor.get())
    expect reply.contains(`"offer":"take_seat"`) and reply.contains(`"offer":"ask_to_drive"`)
  })
}

test "a member's new name shows on their seat" {
  play(() => {
    (ann, bo) = crewed_boat("Puffin", "ann", "bo")
    tab = bo.open_tab("/account")
    tab.type("Your name on the roster", "Bo Lee")
    tab.click("Change name")
    expect in_boat(ann.open_tab("/"), "Puffin", ".seat b") == ["You", "Bo Lee"]
  })
}

test "one family's long name doesn't push an empty boat's seats off a phone" {
  play(() => {
    (organizer, (ann, _)) = (signed_in("organizer"), invited("ann"))
    _ = add_boat(organizer, "Puffin")
    enter_all(ann, ["W".repeat(60)])
    tab = organizer.open_tab("/")
    tab.resize(390, 800)
    expect not tab.overflows_horizontally(css(".mooring"))
  })
}

test "every screen has room for the longest names, on a phone, a desk or paper" {
  set_time_limit(2m)
  play(() => {
    (organizer, long) = (signed_in("organizer"), "W".repeat(100))
    (ann, _) = crewed_boat(long[..30], "ann", "bo")
    empty_seat(ann, long[..30], :driver)
    _ = add_boat(organizer, "M".repeat(30))
    for (member, name) in [(copy ann, "ann"), (copy organizer, "The organizer")] {
      rename(member, name, long)
      for i in 0..4 { enter_all(member, ["{long[..59]}{i}"]) }
    }

    organizer.send(Server.drivers.approve(as_candidate(organizer, id_of(ann))))
    take_seat(ann, long[..30], :driver)
    _ = organizer.send(Server.standbys.join(:help))
    details = Details { club: Title(long[..80]), title: Title(long[..80]), notice: Notice(long) }
    _ = organizer.send(Server.regatta.update(Edit.of(Details {}, details)))
    tab = organizer.open_tab("/")
    var spills = List<Text>()
    for address in ["/", "/start-list", "/people", "/setup", "/account"] {
      tab.visit(address)
      for (width, is_printing) in [(390, false), (1280, false), (720, true)] {
        tab.resize(width, 800)
        tab.set_printing(is_printing)
        for box in ["html", ".picture", ".mooring", ".standbys", "div:has(> table)"] {
          if tab.count(css(box)) > 0 and tab.overflows_horizontally(css(box)) {
            spills.push("{box} at {address}, {width} wide")
          }
        }
      }
    }

    expect spills == []
  })
}
