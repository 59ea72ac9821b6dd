// The chart of where the weight went. Each loss hangs from the end of the bar above it, so the
// losses and what's left fill the first bar exactly. It's laid out by CSS, which turns it round for
// Arabic.
import messages { translate }
import ../../share/agreement { StageTerms }
import ../../share/amounts { Kilos, Portion }
import ../../share/stages { Stage }
import ../../src/lot_view { LotView, StageView }
import ./figures { kilos, loss_summary }
import ./words { checkpoint_name, stage_name }

pub data Bar {
  label: Text,
  figure: Text,
  from: Kilos = 0,
  to: Kilos = 0,
  stage: Stage? = none,
  terms: StageTerms? = none,
  is_unusual: Bool = false,
}

pub fn weight_bar(label: Str, weight: Kilos) -> Bar {
  Bar { label, figure: kilos(weight), to: weight }
}

pub fn lot_bars(lot: LotView) -> List<Bar> {
  weights = lot.checkpoints.filter_map(
    it => some(weight_bar(checkpoint_name(it.checkpoint), try it.counted))
  )
  stages_done = lot.checkpoints.find_last_where(it => it.counted is not none) else return []
  var bars: List<Bar> = [weights[0]]
  for part in lot.stages[..stages_done] { bars.push(loss_bar(part)) }
  if stages_done > 0 { bars.push(weights[weights.size - 1]) }
  bars
}

fn loss_bar(part: StageView) -> Bar {
  label = stage_name(part.stage)
  loss = part.loss else return Bar { label, figure: translate("The weights disagree") }
  Bar {
    label,
    figure: loss_summary(loss),
    from: loss.weights.weight_in,
    to: loss.weights.weight_out,
    stage: part.stage,
    terms: part.terms,
    is_unusual: loss.verdict is not :normal,
  }
}

pub view Waterfall(bars: [Bar]) {
  // A stage can gain weight, so the first bar isn't always the longest.
  live longest = bars.map(bar => max(bar.from, bar.to)).max() else 0

  <figure class="waterfall">
    for i, bar in bars key i { <BarRow bar={bar} longest={@longest}/> }
    if bars.any(bar => bar.terms is not none) {
      <figcaption>
        <i class="band-key"></i>{translate("A normal loss ends inside its bracket.")}
      </figcaption>
    }
  </figure>
}

view BarRow(bar: Bar, longest: Kilos) {
  live start = position(bar.from, longest)
  live end = position(bar.to, longest)

  <div class="step {color(bar.stage)}">
    <span>{bar.label}</span>
    <strong class.danger={bar.is_unusual}>{bar.figure}</strong>
    <div class="track" aria-hidden="true">
      <Span class="bar" from={@start} to={@end}/>
      if bar.terms is some(terms) {
        <Span
          class="band"
          from={@start * left_after(terms.most_loss)}
          to={@start * left_after(terms.least_loss)}
        />
      }
    </div>
  </div>
}

// `from` and `to` are percentages of the track.
view Span(from: F64, to: F64, ...i) {
  <i style.inset-inline-start="{min(from, to)}%" style.width="{(to - from).abs()}%" ...></i>
}

fn position(weight: Kilos, longest: Kilos) -> F64 { F64(weight.units) * 100.0 / F64(longest.units) }
fn left_after(loss: Portion) -> F64 { F64(1000 - loss.units) / 1000.0 }

table color(stage: Stage?) -> Literal {
  some(:sorting)   => "stage-sorting"
  some(:washing)   => "stage-washing"
  some(:pelleting) => "stage-pelleting"
  none             => ""
}
