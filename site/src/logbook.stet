// The past week's table, and the button that erases it.
import fields
import icons { Icon }
import locale
import extra/data_table
import ./controls
import ./group { Animal }
import ./morning
import ./week { Day, Serving }

data Row { id: Int, name: Text, animal: Animal, missed: Int }
pub Row is fields.Fields

pub view Logbook() {
  live days = morning.current.log
  live made_up_days = @days.count(day => day.is_made_up)

  <section aria-labelledby="log-title">
    <header>
      <h2 id="log-title">"The past week"</h2>
      if @made_up_days > 0 {
        <span class="badge warning">
          "{@made_up_days.with_noun("day is", "days are")} made up (*)"
        </span>
      }
      <button class="ghost small end" disabled={@days.is_empty()} on.click={controls.erase_log()}>
        <Icon name={icons.eraser}/>"Erase the log"
      </button>
    </header>
    if @days.is_empty() {
      <p class="muted">"Nothing is logged yet. Finish a morning, and it will show here."</p>
    } else {
      <WeekTable days={@days}/>
    }
  </section>
}

view WeekTable(days: [Day]) {
  live rows = morning.current.split.yard.piles.map(pile => Row {
    id: pile.group.id,
    name: pile.group.name,
    animal: pile.group.animal,
    missed: pile.missed,
  })

  live columns = [data_table.column("name", "Group", width: 150)]
    + days.map(day_column)
    + [data_table.column("missed", "Went short")]
  live table = data_table.table(@rows, row => "{row.id}", @columns, is_paged: false)

  <data_table.Table
    table={@table}
    label="Bundles that each group got, of those it wanted"
    empty="There are no groups."
    cards={false}
    class="pin-first"
  >
    view cell(row, field) {
      match field {
        "name" => <span class="name">
          <span class="swatch animal-{row.animal.name}"></span>{row.name}
        </span>
        "missed" => <b class="missed">{row.missed}</b>
        else => <Served serving={days.first_where(day => "{day.date}" == field)?.serving(row.id)}/>
      }
    }
  </data_table.Table>
}

fn day_column(day: Day) -> data_table.Column {
  label = "{locale.date(day.date, style: :short_weekday)} {day.date.day}"
  data_table.column("{day.date}", if day.is_made_up { "{label}*" } else { label }, has_data: false)
}

view Served(serving: Serving?) {
  match serving {
    some(served) => <span class="served" class.short={served.missed() > 0}>
      "{served.got} of {served.wanted}"
    </span>
    none => <span class="served">"–"</span>
  }
}
