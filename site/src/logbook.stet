// The pans that the player has weighed, newest first.
import fields
import extra/data_table
import ./assay { dollars, percent }
import ./deal { PanNumber }
import ./game
import ./notebook { FirstWeighing }
import ./remove_row { Remove }
import ./saves
import ./shown_rival
import ./wide_dialog { WideDialog }
import ./wording

// A first weighing, in the figures that the table sorts by.
data Row { number: PanNumber, purity: Int, cents: Int, tips: Int, result: Text }
Row is fields.Fields

fn to_row(first: FirstWeighing) -> Row {
  outcome = match first.pay().against(first.theirs) {
    :won => "Beat"
    :tied => "Tied with"
    :lost => "Lost to"
  }

  Row {
    number: first.number,
    purity: first.yours.purity(),
    cents: first.pay().cents(),
    tips: first.tips,
    result: "{outcome} {first.rival.nickname}",
  }
}

pub view Logbook(on.close) {
  live log = saves.latest.log
  live rows = @log.reversed().map(to_row)
  live wins = @log.count(first => first.pay().against(first.theirs) == :won)
  live columns = [
    data_table.column("number", "Pan", width: 96),
    data_table.column("purity", "Purity", width: 92),
    data_table.column("cents", "Pay"),
    data_table.column("result", "Result"),
    data_table.actions_column("Remove", width: 96),
  ]
  live table = data_table.table(@rows, row => "{row.number}", @columns, is_paged: false)

  fn open(number: Int) {
    if number == game.number { shown_rival.reset() }
    on.close()
  }

  <WideDialog title="Logbook" on.close={on.close()}>
    <dl class="stats">
      <div><dt>"Earned"</dt><dd>{dollars(@rows.sum(row => row.cents))}</dd></div>
      <div><dt>"Won"</dt><dd>"{@wins} of {@rows.size}"</dd></div>
    </dl>
    <data_table.Table
      table={@table}
      label="Weighed pans"
      empty="Nothing yet. A pan is logged the first time that it's weighed."
      style.max-height="50vh"
    >
      view cell(row, field) {
        match field {
          "number" => <a href="?pan={row.number}" on.click={open(row.number)}>"No. {row.number}"</a>
          "purity" => "{percent(row.purity)}"
          "cents" => "{wording.takings(row.cents, row.tips)}"
          "result" => "{row.result}"
          else => <Remove number={row.number}/>
        }
      }
    </data_table.Table>
  </WideDialog>
}
