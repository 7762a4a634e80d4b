// The roster as a plain list, to print for the race officer and the beach master.
import fields
import icons { Icon }
import locale
import extra/data_table
import ../../src/harbor { SafetyBoat, Sailor, Standby }
import ./layout { Shell }
import ./roster { afloat }
import ./sample_warning { SampleWarning }

data Line {
  order: Int,
  sailor: Text,
  class: Text,
  sail_number: Text,
  family: Text,
  entered_at: Moment,
  boat: Text,
}

Line is fields.Fields

data StandbyLine { order: Int, name: Text, offer: Text }
StandbyLine is fields.Fields

view StartListScreen() at "/start-list" in Shell {
  live harbor = await Server.harbor.get()

  <title>"Start list"</title>
  <main class="flow">
    <header>
      <hgroup class="typed">
        <h1>"Start list"</h1>
        <p>
          {@harbor.regatta.title}
          if @harbor.regatta.day is some(day) { " · {locale.date(day, :full)}" }
        </p>
      </hgroup>
      <button class="print" on.click={Window.print()}><Icon name={icons.printer}/>"Print"</button>
    </header>
    <SampleWarning harbor={@harbor}/>
    <dl class="stats typed">
      for boat in @harbor.crewed {
        <div>
          <dt>{boat.name}</dt>
          <dd>{boat.flock.size.with_noun("dinghy", "dinghies")}</dd>
          <dd>{crew_names(boat)}</dd>
        </div>
      }
    </dl>
    <section class="racing">
      <h2>"Racing ({afloat(@harbor).size})"</h2>
      <Lines
        sailors={afloat(@harbor)}
        boats={@harbor.crewed}
        label="Racing"
        empty="Nobody is confirmed yet."
      />
    </section>
    <section class="waiting">
      <h2>"Waiting on the beach ({@harbor.beach.size})"</h2>
      <Lines sailors={@harbor.beach} boats={[]} label="Waiting" empty="Nobody is waiting."/>
    </section>
    if not @harbor.standbys.is_empty() {
      <section class="standing-by">
        <h2>"Standing by ({@harbor.standbys.size})"</h2>
        <StandbyLines standbys={@harbor.standbys}/>
      </section>
    }
  </main>
}

fn crew_names(boat: SafetyBoat) -> Text {
  boat.berths
    .filter_map(berth => if berth.occupant is :crew(crew) {
      "{crew.name} ({berth.post.noun})"
    } else {
      none
    })
    .join(", ")
}

// A long data table usually draws just the rows that are in view, and a printout then lacks the
// rest. This draws them all.
view WholeTable<T: fields.Fields + Owned + Copy>(
  table: data_table.table<T>,
  label: Str,
  empty: Str = "",
) {
  <data_table.Table table={table} label={label} empty={empty}>
    view body() {
      for index, row in table.page key row.id {
        <data_table.TableRow table={table} index={index} row={row}/>
      }
    }
  </data_table.Table>
}

// It isn't in pages, since a printout has to have every child on it.
view Lines(sailors: List<Sailor>, boats: List<SafetyBoat>, label: Str, empty: Str) {
  live lines = List.filled_by(sailors.size, i => line(i + 1, sailors[i], boats))
  live columns = [
    data_table.column("sailor", "Sailor", cell_class: "typed"),
    data_table.column("order", "Order", cell_class: "card-top"),
    data_table.column("class", "Class"),
    data_table.column("sail_number", "Sail number"),
    data_table.column("family", "Family", cell_class: "typed"),
    if boats.is_empty() {
      data_table.column("entered_at", "Entered", cell_class: "wide-only")
    } else {
      data_table.column("boat", "Safety boat", cell_class: "typed")
    },
  ]
  live table =
    data_table.table(@lines, it => "{it.order}", @columns, default_sort: "order", is_paged: false)

  <WholeTable table={@table} label={label} empty={empty}/>
}

fn line(order: Int, sailor: Sailor, boats: [SafetyBoat]) -> Line {
  dinghy = sailor.entry.dinghy
  Line {
    order,
    sailor: dinghy.sailor,
    class: dinghy.class.label,
    sail_number: dinghy.sail_number,
    family: sailor.family,
    entered_at: sailor.entered_at,
    boat: boats.first_where(boat => boat.flock.has(sailor))?.name else "",
  }
}

view StandbyLines(standbys: List<Standby>) {
  live lines = List.filled_by(standbys.size, i => {
    StandbyLine { order: i + 1, name: standbys[i].name, offer: standbys[i].offer.wording }
  })

  live columns = [
    data_table.column("name", "Member", cell_class: "typed"),
    data_table.column("order", "Order", cell_class: "card-top"),
    data_table.column("offer", "Standing by"),
  ]
  live table =
    data_table.table(@lines, it => "{it.order}", @columns, default_sort: "order", is_paged: false)

  <WholeTable table={@table} label="Standing by"/>
}
