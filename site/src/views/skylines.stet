// Shows what reweighting does. Each group is a bar as wide as its share of a version's users and as
// tall as its error rate, so the average height of a skyline is that version's error rate.
import widgets/list_keys
import ../rules/compare
import ../rules/counts { Ledger, Version }
import ../rules/groups { Group }
import ../session
import ./bar_tip { BarKey, WithTip }
import ./figures { percent }

table Mix    | title: Str {
  as_served  | "As served"
  reweighted | "Reweighted"
}

data Bar { key group: Group, share: F64, rate: F64 }

// A group that this version has no samples of gets no bar.
fn bar_for(group: Group, ledger: Ledger, version: Version, mix: Mix) -> Bar? {
  tally = ledger.pair(group).side(version)
  measured = try compare.error_rate(tally)
  share = match mix {
    :as_served => F64(tally.samples()) / F64(ledger.total.side(version).samples())
    :reweighted => compare.weight(ledger, group)
  }

  if share == 0.0 { none } else { Bar { group, share, rate: measured.rate } }
}

fn whole_percent_above(bars: [Bar]) -> F64 {
  tallest = bars.map(bar => bar.rate).max() else 0.0
  max((tallest * 100.0).ceil(), 1.0) / 100.0
}

pub view Skylines() {
  var mix = Mix.as_served

  ledger = if @mix == :as_served { session.current.ledger } else { session.current.judged() }
  baseline = Group.all.filter_map(group => bar_for(group, ledger, :baseline, @mix))
  canary = Group.all.filter_map(group => bar_for(group, ledger, :canary, @mix))
  top = whole_percent_above(baseline + canary)
  worse = Group.all.filter(group => compare.errors(ledger.pair(group))?.reading() == :worse)

  <section class="panel" aria-label="Who got each version">
    <header>
      <div>
        <h2>"Who got each version"</h2>
        <p class="note">
          "Each bar is a group: as wide as its share of the samples, and as tall as its error rate. Faint bars are fast connections."
        </p>
      </div>
      <div class="segmented" role="group" aria-label="Mix of users">
        for choice in Mix.all {
          <button class="small" aria-pressed={choice == @mix} on.click={@mix = choice}>
            {choice.title}
          </button>
        }
      </div>
    </header>
    <div class="skylines">
      <Skyline version={:baseline} title="Old" bars={baseline} top={top} flagged={[]}/>
      <Skyline version={:canary} title="Canary" bars={canary} top={top} flagged={worse}/>
    </div>
  </section>
}

view Skyline(version: Version, title: Str, bars: List<Bar>, top: F64, flagged: List<Group>) {
  // A skyline is one stop for Tab, and the arrows go through its bars.
  fn move_focus(from: Size, pressed: KeyEvent) {
    move = list_keys.move_for(pressed.key, :row) else return
    to = list_keys.item_after(move, from, bars.size, :stop, _ => true) else return
    pressed.prevent_default()
    Window.focus(bar_id(version, to))
  }

  average = bars.sum(bar => bar.share * bar.rate)
  slow_share = bars.filter(bar => bar.group.connection == :slow).sum(bar => bar.share)

  <figure class="skyline {version.name}">
    <div class="plot">
      <span class="top note">{percent(top, places: 0)}</span>
      for at, bar in bars {
        <WithTip
          id={bar_id(version, at)}
          bar={BarKey { version, group: bar.group }}
          text="{bar.group.label()}: {percent(bar.share, places: 1)} of the mix, {percent(bar.rate)} errors"
          class="slot"
          tabindex={if at == 0 { 0 } else { -1 }}
          role="img"
          style.width="{in_percent(bar.share)}%"
          on.keydown={move_focus(at, event)}
        >
          <div
            class="bar {bar.group.connection.name}"
            class.flagged={flagged.has(bar.group)}
            style.height="{in_percent(bar.rate / top)}%"
          ></div>
        </WithTip>
      }
      if not bars.is_empty() {
        <div class="average" style.bottom="{in_percent(average / top)}%">
          "Average {percent(average)}"
        </div>
      }
    </div>
    <figcaption>
      <strong class="key">{title}</strong>
      <span class="note">
        if bars.is_empty() {
          "No samples"
        } else {
          "{percent(slow_share, places: 0)} on slow connections"
        }
      </span>
    </figcaption>
  </figure>
}

fn bar_id(version: Version, at: Size) -> HtmlName { "bar-{version.name}-{at}" }

fn in_percent(part: F64) -> F64 { (part * 100.0).round_to(2) }
