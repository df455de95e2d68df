// The overall error rate, beside the one that's reweighted to the same mix.
import ../rules/compare { Comparison, Reading }
import ../rules/groups { Group, group_count }
import ../rules/rollout { Snapshot }
import ../session
import ./axes { axis_end }
import ./figures { percent_or_dash, plus_or_minus, points }
import ./trend { Trend }

table describe(reading: Reading?) -> (Str, Literal) {
  some(:better)  => ("Canary looks better", "tone-good")
  some(:unclear) => ("No clear difference", "tone-neutral")
  some(:worse)   => ("Canary looks worse", "tone-bad")
  none           => ("Nothing to compare", "tone-neutral")
}

// The two charts share a scale, so that their gaps can be compared by eye.
fn shared_reach(history: [Snapshot]) -> F64 {
  overall = history.filter_map(snapshot => snapshot.overall?.gap())
  same_mix = history.filter_map(snapshot => snapshot.same_mix?.gap())
  latest_margin = history.last()?.same_mix?.margin else 0.0
  axis_end(overall + same_mix + [latest_margin])
}

pub view Rates() {
  judged = session.current.judged()
  compared = Group.all.count(group => judged.pair(group).fewest_samples() > 0)

  <div class="rates">
    <RateCard id="overall" title="Overall error rate" series={session.current.series(:overall)}>
      "Each version, on whichever users it happened to get."
    </RateCard>
    <RateCard id="same-mix" title="At the same mix" series={session.current.series(:same_mix)}>
      if compared == group_count {
        "The fair test: both versions, reweighted to the same users."
      } else if session.current.steering.held.is_empty() {
        "Covers only the {compared} of {group_count} groups with samples of both versions."
      } else {
        "Covers only the {compared} of {group_count} groups not held back and with samples of both versions."
      }
    </RateCard>
  </div>
}

view RateCard(id: HtmlName, title: Str, series: List<Comparison?>, children: view()) {
  history = session.current.history
  latest: Comparison? = series.last() else none
  (verdict, tone) = describe(latest?.reading())

  <section id={id} class="panel {tone}" aria-label={title}>
    <header>
      <h2>{title}</h2>
      <span class="verdict">{verdict}</span>
    </header>
    <p class="note">children()</p>
    <dl>
      <div>
        <dt class="key baseline">"Old"</dt>
        <dd>{percent_or_dash(latest?.baseline)}</dd>
      </div>
      <div>
        <dt class="key canary">"Canary"</dt>
        <dd>{percent_or_dash(latest?.canary)}</dd>
      </div>
      <div class="gap">
        <dt>"Gap, in points"</dt>
        <dd>
          if latest is some(found) {
            "{points(found.gap())} " <small>{plus_or_minus(found.margin)}</small>
          } else {
            "–"
          }
        </dd>
      </div>
    </dl>
    <Trend
      series={series}
      stages={history.map(snapshot => snapshot.stage)}
      reach={shared_reach(history)}
    />
  </section>
}
