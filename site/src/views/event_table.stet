// Every event, with its loss and its place on the route.
import fields
import extra/data_table
import ../focus
import ../job
import ../rules/events { Event }
import ../rules/units { Decibels, Meters }
import ../rules/wording
import ./plot

// The table sorts by these fields. Its cells are drawn from the event itself.
data Row {
  number: Int,
  title: Text,
  distance: Meters,
  loss: Decibels?,
  reflectance: Decibels?,
  place: Text,
}

Row is fields.Fields

fn row_for(it: Event) -> Row {
  Row {
    number: it.number,
    title: wording.title(it, job.verdict),
    distance: it.at,
    loss: it.measurement()?.loss,
    reflectance: it.reflectance?.decibels,
    place: wording.place_of(job.route, it),
  }
}

pub view EventTable() {
  live columns = [
    data_table.column("title", "Event", sortable: false),
    data_table.column("distance", "Fiber distance"),
    data_table.column("loss", "Loss"),
    data_table.column("reflectance", "Reflectance"),
    data_table.column("place", "On the route", sortable: false),
  ]
  live rows = job.survey.events.map(it => row_for(it))
  live table = data_table.table(@rows, row => "{row.number}", @columns)

  <section class="panel events">
    <header>
      <h2>"Events"</h2>
      if job.survey.total_loss() is some(total) {
        extent = if job.verdict is :heavy_loss(_, _) { "before the heavy loss" } else { "in all" }
        <span class="muted total">"The lit fiber loses {wording.loss(total)} {extent}"</span>
      }
    </header>
    <data_table.Table table={@table} label="Events">
      view cell(row, field) {
        if job.survey.events.get(row.number - 1) is some(it) {
          <Cell of={it} row={row} field={field}/>
        }
      }
    </data_table.Table>
    if @table.page_count > 1 { <data_table.Footer table={@table}/> }
  </section>
}

view Cell(of: Event, row: Row, field: Str) {
  match field {
    "title" => <button
      class="plain row-link"
      aria-label="Event {of.number}, {row.title}"
      aria-current={focus.event?.number == of.number}
      on.click={focus.choose(of)}
    >
      <span class="event-number" data-hue={plot.hue(of)}>"{of.number}"</span>
      {row.title}
    </button>
    "distance" => "{wording.distance(of.at)}"
    "loss" => {
      if of.is_too_lossy() { <span class="badge warning">"high"</span> " " }
      {wording.loss_of(of, job.verdict)}
    }
    "reflectance" => "{wording.reflectance_of(of)}"
    else => "{row.place}"
  }
}
