// The panel for a load test: its verdict, and the force in every bar.
import fields
import icons { Icon }
import extra/data_table
import ./game
import ./heap
import ./load_test { Reading, Report }
import ./verdict
import ./words

pub view Results(report: Report) {
  // Taking the focus doesn't scroll to a verdict that's partly on the screen already.
  task show_headline { Window.scroll_into_view("headline") }

  <section class="results sheet" class.failed={not report.holds()} aria-label="The load test">
    <div class="verdict" tabindex="-1" autofocus>
      <h3 id="headline">{verdict.headline(report, game.frame)}</h3>
      <p>{verdict.detail(report)}</p>
      <p class="muted">{verdict.advice(report, game.frame, game.job)}</p>
      if not report.holds() {
        <p class="mend">"You can change a bar as the crane stands. Pick its row below."</p>
      }
    </div>
    <div class="tools">
      <button on.click={game.put_down()}>
        <Icon name={icons.wrench}/>"Back to building"
      </button>
      if game.is_lifting {
        <button class="primary" on.click={game.open_next()}>
          "Next job"<Icon name={icons.arrow_right}/>
        </button>
      }
    </div>
    <Readings readings={report.readings}/>
  </section>
}

// Rows are sorted by `share`, since the rounded `percent` could put another bar above the named
// one.
data Row { name: Text, bar: Text, force: Int, limit: Int, percent: Int, share: F64 }
Row is fields.Fields

fn row_for(reading: Reading) -> Row {
  Row {
    name: words.member_name(reading.member),
    bar: words.bar_name(reading.member.bar),
    force: reading.force,
    limit: reading.limit(),
    percent: reading.percent(),
    share: reading.share(),
  }
}

// The table goes with the test, so the focus moves to the heap, where the replacement is picked.
fn pick(readings: [Reading], row: Row) {
  reading = readings.first_where(it => words.member_name(it.member) == row.name) else return
  game.choose(:bar(reading.member.bar))
  Window.focus(heap.place_id(reading.member.bar))
}

view Readings(readings: List<Reading>) {
  live rows = readings.map(row_for)
  live columns = [
    data_table.column("name", "Bar"),
    data_table.column("force", "Force, kg", numeric: true),
    data_table.column("limit", "Limit", numeric: true),
    data_table.column("share", "Used", numeric: true),
  ]
  live table = data_table.table(@rows, row => row.name, @columns, default_sort: "-share")

  <data_table.Table table={@table} label="The force in each bar" cards={false} class="readings">
    view cell(row, field) {
      match field {
        "name" => <button
          class="plain row-link"
          aria-label="Change bar {row.name} ({row.bar})"
          on.click={pick(readings, row)}
        >
          <b>{row.name}</b> " " <small>{row.bar}</small>
        </button>
        "force" => <span class={verdict.sense(row.force)}>{verdict.signed(row.force)}</span>
        "limit" => "{row.limit.with_commas()}"
        else => <b class.over={row.percent > 100}>"{row.percent.with_commas()}%"</b>
      }
    }
  </data_table.Table>
}
