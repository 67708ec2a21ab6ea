// Every style's failures in one table, and what can be done about them all.
import browser
import fields
import icons { Icon }
import extra/data_table
import widgets/toasts
import ../rules/corrections
import ../rules/failures
import ../rules/ranges { Range, Width }
import ../rules/report
import ../rules/wording
import ../state/workspace

data FailureRow {
  id: Text,
  style: Text,
  problem: Text,
  from: Width,
  to: Width,
  count: Int,
  detail: Text,
}

FailureRow is fields.Fields

fn row_of(failure: failures.Failure) -> FailureRow {
  FailureRow {
    id: failure.id(),
    style: wording.qualified(failure.style.label, workspace.kept, failure.style),
    problem: failure.problem.label,
    from: failure.widths.from,
    to: failure.widths.to,
    count: failure.widths.count(),
    detail: failure.detail,
  }
}

pub view Summary() {
  live columns = [
    data_table.column("style", "Style", width: 130, cell_class: "wrap"),
    data_table.column("problem", "Problem", width: 170),
    data_table.column("from", "Range", width: 150),
    data_table.column("count", "Widths", width: 120),
    data_table.column("detail", "At its worst", sortable: false, cell_class: "wrap"),
  ]
  live rows = failures.list_all(workspace.kept).map(row_of)
  live table = data_table.table(@rows, row => row.id, @columns, is_paged: false)
  live caveats = wording.approximations(workspace.kept, workspace.kept.styles())
    + workspace.kept.styles_not_checked().map(((style, why)) => wording.why_not_checked(style, why))
  live all_clear =
    "There are none. {wording.every_style(workspace.kept)} passes at every checked width."

  <header>
    <h2>"Failures in all styles"</h2>
    <div class="row">
      <button disabled={@rows.is_empty()} on.click={correct_all()}>
        <Icon name={icons.wand_sparkles}/>"Correct all"
      </button>
      <button on.click={Files.download(File([report.write(workspace.kept)], "zoom-check.md"))}>
        <Icon name={icons.download}/>"Download report"
      </button>
    </div>
  </header>
  <data_table.Table
    table={@table}
    id="failures"
    label="Failures"
    empty={wording.followed_by(@all_clear, @caveats)}
    style.max-height="40rem"
  >
    view cell(row, field) {
      match field {
        "from" => <b>{wording.widths(Range { from: row.from, to: row.to })}</b>
        "count" => "{row.count.with_commas()}"
        else => "{@table.cell_text(row, field)}"
      }
    }
  </data_table.Table>

  // A style with no row is shown to pass, so it's named here too.
  if not @rows.is_empty() and not @caveats.is_empty() { <p class="caveat">{@caveats.join(" ")}</p> }
}

fn correct_all() {
  var corrected = copy workspace.kept
  corrections.correct_all(edit corrected)
  message = wording.after_correcting_all(workspace.kept, corrected)
  workspace.set_audit(corrected)
  match message.ending {
    :clean => toasts.show(message.text, kind: :success)
    :with_warnings => toasts.show(message.text, kind: :warning, duration: 30s)
    :uncorrected => toasts.show(message.text, kind: :warning)
  }
}
