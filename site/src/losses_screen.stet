// Where the weight went over many lots.
import messages { translate }
import widgets/tabs
import ../../share/stages { Stage }
import ../../src/report { Period, Report }
import ../../src/terms
import ./figures { change_summary }
import ./loss_strips { LossStrips }
import ./shell { Shell }
import ./waterfall { Bar, Waterfall, weight_bar }
import ./words { checkpoint_name, stage_name }

view LossesScreen(edit period: Period = :quarter) at "/losses" in Shell {
  live found = await Server.report.over(@period)
  live editions = await Server.terms.editions()

  <title>{translate("Losses")}</title>
  <h1>{translate("Losses")}</h1>
  <tabs.Tabs
    id="period"
    aria-label={translate("Period")}
    items={Period.all}
    selected={@period}
    on.select={@period = value}
  >
    view label(choice) { <span>{period_name(choice)}</span> }
  </tabs.Tabs>
  <tabs.Panel id="period" class="stack report">
    <h2>{translate("Where the weight went")}</h2>
    if @found.finished == 0 {
      <p class="empty">{translate("No lot from this period has become pellets yet.")}</p>
    } else {
      <p class="muted">{say(:finished(@found.finished))}</p>
      <Waterfall bars={total_bars(@found)}/>
    }
    if @editions.first() is some(current) and not @found.families.is_empty() {
      <h2>{translate("By family")}</h2>
      <LossStrips families={@found.families} terms={current.terms}/>
    }
  </tabs.Panel>
}

fn period_name(period: Period) -> Text {
  match period {
    :month => translate("30 days")
    :quarter => translate("90 days")
    :year => translate("A year")
  }
}

fn total_bars(found: Report) -> List<Bar> {
  var bars: List<Bar> = [weight_bar(checkpoint_name(:intake), found.totals[0])]
  for i, stage in Stage.all {
    (from, to) = (found.totals[i], found.totals[i + 1])
    bars.push(Bar { label: stage_name(stage), figure: change_summary(from, to), from, to, stage })
  }

  bars.push(weight_bar(checkpoint_name(:pellets), found.totals[Stage.all.size]))
  bars
}

table Say              | text: Literal? {
  finished(count: Int) | `{count, plural, one {# finished lot} other {# finished lots together}}`
}

Say is translated
