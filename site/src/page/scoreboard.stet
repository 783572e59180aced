// The panel that says what each feeding ground has done.
import extra/data_table
import ../life/census { GroundReport }
import ../life/grounds { name_of }
import ./holders { HolderKind }
import ./light

// A phone is narrow when it's upright, and low when it's on its side.
const phone = "(max-width: 560px), (max-height: 480px)"

// The rows stay in order of age, which is the order that G lights them in.
const columns = [
  data_table.column("number", "Ground", sortable: false),
  data_table.column("given", "Units given", sortable: false),
  data_table.column("flock", "Flock", sortable: false),
  data_table.column("mated", "Mated", sortable: false),
  data_table.column("fledged", "Fledged", sortable: false),
]

pub view Scoreboard(rows: List<GroundReport>) {
  var starts_open = not Window.matches_media(phone)
  live table = data_table.table(rows, row => "{row.number}", columns)
  live chosen = rows.first_where(row => light.lit == row.number)

  <details class="scoreboard panel" open={@starts_open}>
    <summary>
      <h2>"Feeding grounds"</h2>
      if @chosen is some(row) { <span class="lit-name">"{name_of(row.number)} is lit"</span> }
    </summary>
    <data_table.Table table={@table} label="Feeding grounds" cards={false} class="figures">
      view cell(row, field) {
        match field {
          "number" => <Chooser row={row}/>
          "given" => <Units row={row}/>
          "flock" => "{row.flock.with_commas()}"
          "mated" => "{row.mated.with_commas()}"
          else => "{row.fledged.with_commas()}"
        }
      }
    </data_table.Table>
    <Key chosen={@chosen}/>
  </details>
}

view Chooser(row: GroundReport) {
  <button
    class="plain row-link"
    aria-pressed={light.lit == row.number}
    on.click={light.toggle(row.number)}
  >
    {name_of(row.number)}
  </button>
}

view Units(row: GroundReport) {
  parts = HolderKind.all.map(kind => "{kind.units_in(row.pigment).with_commas()} in {kind.name}")

  {row.given.with_commas()}
  <div class="units-bar" role="img" aria-label={parts.join(", ")}>
    for kind in HolderKind.all {
      <span class="in-{kind.name}" style.flex-grow={kind.units_in(row.pigment)}></span>
    }
  </div>
}

// The bars' key, which also has the chosen row's exact figures.
view Key(chosen: GroundReport?) {
  <dl class="units-key">
    for kind in HolderKind.all {
      <div class="in-{kind.name}">
        <dt>{kind.heading}</dt>
        if chosen is some(row) { <dd>{kind.units_in(row.pigment).with_commas()}</dd> }
      </div>
    }
  </dl>
  if chosen is none { <p>"Choose a row to light its flock."</p> }
}
