// Compares the versions within each group.
import fields
import extra/data_table { column }
import ../rules/advice { Finding }
import ../rules/compare { Comparison }
import ../rules/groups { Group }
import ../rules/rollout { Rollout }
import ../session
import ./axes { axis_end }
import ./figures { percent_or_dash, plus_or_minus, points }

// A finding as the table shows it. A column sorts by the order of its cases, whatever they hold, so
// each signal has a case of its own here.
table Verdict    | label: Str        | tone: Literal {
  worse          | "Clearly worse"   | "tone-bad"
  losing_reports | "Losing reports"  | "tone-bad"
  maybe_worse    | "Maybe worse"     | "tone-doubt"
  maybe_crashing | "Maybe crashing"  | "tone-doubt"
  too_few        | "Too few samples" | "tone-neutral"
  no_harm_seen   | "No harm seen"    | "tone-good"
}

table verdict_on(finding: Finding) -> Verdict {
  :worse(:errors)            => :worse
  :worse(:missing_reports)   => :losing_reports
  :suspect(:errors)          => :maybe_worse
  :suspect(:missing_reports) => :maybe_crashing
  :too_few                   => :too_few
  :no_harm_seen              => :no_harm_seen
}

// A group that's held back has no finding, since the advice doesn't judge it.
data Row {
  group: Group,
  name: Text,
  baseline: F64?,
  canary: F64?,
  gap: F64?,
  samples: Int,
  finding: Verdict?,
}

Row is fields.Fields

fn row_for(group: Group, current: Rollout) -> Row {
  pair = current.ledger.pair(group)
  Row {
    group,
    name: group.label(),
    baseline: compare.error_rate(pair.baseline)?.rate,
    canary: compare.error_rate(pair.canary)?.rate,
    gap: compare.errors(pair)?.gap(),
    samples: pair.fewest_samples(),
    finding: if current.is_held(group) {
      none
    } else {
      verdict_on(advice.finding(pair, current.stage))
    },
  }
}

pub view ComparisonTable() {
  live rows = Group.all.map(group => row_for(group, session.current))
  live reach = axis_end(@rows.filter_map(row => row.gap.map(gap => gap * 2.0)))

  // On a phone, comparison_table.css places each cell on a card by its class.
  live columns = [
    column("name", "Group", cell_class: "name-cell"),
    column("baseline", "Old", numeric: true, cell_class: "old-cell"),
    column("canary", "Canary", numeric: true, cell_class: "canary-cell"),
    column("gap", "Gap, in points", numeric: true, cell_class: "gap-cell"),
    column("samples", "Samples", cell_class: "samples-cell"),
    column("finding", "Finding", cell_class: "finding-cell card-top"),
    column("required", "Required", cell_class: "required-cell", has_data: false),
    column("steer", "Steer", cell_class: "steer-cell", has_data: false),
  ]
  live table = data_table.table(@rows, row => row.name, @columns)

  <data_table.Table id="comparison" class="group-table" table={@table} label="Error rates by group">
    view cell(row, field) { <Cell row={row} field={field} reach={@reach}/> }
  </data_table.Table>
  <p class="note">
    "A bar that's wholly right of the line is clearly worse. Samples are those of the version that has "
    "fewer. A group that isn't required needs no set number of samples. It can still hold up widening "
    "by looking worse, or by having so few that the same-mix margin stays wide, and it still "
    "gets the release. A group that's held back gets only the old version, and isn't judged."
  </p>
}

view Cell(row: Row, field: Str, reach: F64) {
  needed = session.current.stage.samples_needed

  match field {
    "name" => "{row.name}"
    "baseline" => "{percent_or_dash(row.baseline)}"
    "canary" => "{percent_or_dash(row.canary)}"
    "gap" => if compare.errors(session.current.ledger.pair(row.group)) is some(found) {
      <GapBar found={found} reach={reach}/>
    } else {
      "–"
    }
    "samples" => <span class="samples">
      "{row.samples.with_commas()} / {needed.with_commas()}"
      <progress aria-hidden="true" value={row.samples} max={needed}></progress>
    </span>
    "finding" => <span class="verdict {row.finding?.tone else "held"}">
      {row.finding?.label else "Held back"}
    </span>
    "required" => if session.current.is_held(row.group) {
      "–"
    } else {
      <input
        type="checkbox"
        aria-label="Require {row.name}"
        checked={session.current.is_required(row.group)}
        disabled={session.current.is_over()}
        on.change={session.set_required(row.group, checked)}
      />
    }
    else => <HoldButton group={row.group}/>
  }
}

// It's one button for both commands, so that it keeps the focus.
view HoldButton(group: Group) {
  is_held = session.current.is_held(group)
  command = if is_held { "Let back in" } else { "Hold back" }

  <button
    class="small hold"
    aria-label="{command} {group.label()}"
    disabled={
      if is_held { session.current.is_over() } else { not session.current.can_hold_back([group]) }
    }
    on.click={
      // The second half of a double click would undo the first.
      if event.click_count > 1 { return }
      if is_held { session.let_back_in(group) } else { session.hold_back([group]) }
    }
  >
    {command}
  </button>
}

// The bar runs from the best case to the worst, on a scale from `-reach` to `reach`.
view GapBar(found: Comparison, reach: F64) {
  <span class="gap {found.reading().name}">
    <svg viewBox="-80 -12 160 24" aria-hidden="true">
      <line
        class="range"
        x1={position(found.best_case(), reach)}
        x2={position(found.worst_case(), reach)}
      />
      <line class="zero" y1="-12" y2="12"/>
      <circle cx={position(found.gap(), reach)} r="3"/>
    </svg>
    <span class="figure">
      "{points(found.gap())} " <small>{plus_or_minus(found.margin)}</small>
    </span>
  </span>
}

fn position(gap: F64, reach: F64) -> F64 { (75.0 * (gap / reach).clamp(-1.0, 1.0)).round_to(1) }
