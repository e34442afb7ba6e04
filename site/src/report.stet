// The assayer's report on a weighed pan: each swirl, beside the best word that there was.
import fields
import icons { Icon }
import extra/data_table
import ./assayer { Finding, report_on }
import ./game
import ./ledger { Haul }
import ./pan { Washed }
import ./start_over { Retry }
import ./wide_dialog { WideDialog }

pub view AssayersReport() {
  var is_open = false

  task close_old_report {
    restart on game.number, game.swirls

    @is_open = false
  }

  <button on.click={@is_open = true}><Icon name={icons.scale}/>"Assayer's report"</button>
  if @is_open { <Report on.close={@is_open = false}/> }
}

data Row { turn: Size }
Row is fields.Fields

// This takes five searches, so it's only worked out while it's open.
view Report(on.close) {
  live lines = report_on(game.pan, game.lexicon)
  live rows = List.filled_by(@lines.size, turn => Row { turn })
  live columns = [
    data_table.column("swirl", "Your swirl", cell_class: "wrap", has_data: false),
    data_table.column("finding", "Best word", cell_class: "wrap", has_data: false),
    data_table.actions_column("Retry", width: 170),
  ]
  live table = data_table.table(@rows, row => "{row.turn}", @columns)

  <WideDialog title="Assayer's report" on.close={on.close()}>
    <p>"Beside each swirl is the word that would have washed the most just then, and no gold."</p>
    <data_table.Table class="swirls" table={@table} label="Your swirls and the best words">
      view cell(row, field) {
        line = @lines.get(row.turn) else return
        match field {
          "swirl" => <Swirl text={line.swirl.text} washed={line.washed}/>
          "finding" => <BestWord finding={line.finding}/>
          else => <Retry turn={row.turn}/>
        }
      }
    </data_table.Table>
  </WideDialog>
}

view Swirl(text: Str, washed: Washed) {
  <span class="swirl"><b>{text}</b>" "<Haul washed={washed}/></span>
}

view BestWord(finding: Finding) {
  match finding {
    :nothing_to_gain => <i>"Nothing to gain"</i>
    :best => <strong>"Best"</strong>
    :instead(best) => <Swirl
      text={best.word.text}
      washed={Washed { gravel: best.gravel, gold: [] }}
    />
  }
}
