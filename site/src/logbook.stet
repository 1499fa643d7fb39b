// The charts that have been answered, any of which can be replayed.
import fields
import extra/data_table
import widgets/dialog
import ./attempt { Attempt }
import ./drill
import ./session { Session }
import ./wording

data Entry { number: Size, chart: Text, trap: Text, result: Text, is_right: Bool }
Entry is fields.Fields

fn entry_for(attempt: Attempt) -> Entry {
  crowding = attempt.recipe.crowding
  Entry {
    number: attempt.number,
    chart: "{crowding.title}, {crowding.trains} trains",
    trap: attempt.recipe.trap.title,
    result: wording.headline(attempt.verdict),
    is_right: attempt.verdict == :right,
  }
}

pub view Logbook(kept: Session) {
  live columns = [
    data_table.column("result", "Result"),
    data_table.column("number", "Chart"),
    data_table.column("chart", "Traffic", sortable: false),
    data_table.column("trap", "Set to test"),
    data_table.actions_column("Replay", width: 96),
  ]
  live table = data_table.table(
    kept.logbook.map(entry_for),
    entry => "{entry.number}",
    @columns,
    is_paged: false,
  )

  <section class="logbook" aria-labelledby="logbook">
    <header>
      <h2 id="logbook">"Logbook"</h2>
      if kept.answer_count > 0 {
        <p class="score muted">"{kept.right_count} right out of {kept.answer_count}"</p>
        <button type="button" class="ghost small" on.click={await start_over()}>
          "Start over"
        </button>
      }
    </header>
    if kept.logbook.is_empty() {
      <p class="muted">"The charts that you answer are kept here, so that you can replay them."</p>
    } else {
      <div class="entries">
        <data_table.Table table={@table} label="Answered charts" style.max-height="26rem">
          view cell(entry, field) {
            match field {
              "result" => <span class="result" class.right={entry.is_right}>{entry.result}</span>
              "number" | "chart" | "trap" => "{@table.cell_text(entry, field)}"
              else => <button
                type="button"
                class="small"
                aria-label="Replay chart {entry.number}"
                on.click={drill.review(entry.number)}
              >
                "Replay"
              </button>
            }
          }
        </data_table.Table>
      </div>
    }
  </section>
  <dialog.ConfirmDialog/>
}

fn start_over() {
  detail = "This erases your progress and your logbook."
  if await dialog.confirm("Start over?", detail: detail, accept: "Erase", is_destructive: true) {
    drill.start_over()
  }
}
