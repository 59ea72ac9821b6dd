// Each family's losses as dots along a line, over the range that's normal today.
import messages { translate }
import widgets/tooltips
import ../../share/agreement { StageTerms, Terms }
import ../../share/amounts { Percent }
import ../../share/stages { Stage }
import ../../src/report { FamilyLosses }
import ./figures { change_summary, loss_summary, lot_title, normal_range, percent }
import ./parts { StageCard }
import ./words { unmarked }

pub view LossStrips(families: [FamilyLosses], terms: Terms) {
  <p class="muted">
    {translate(
      "Each dot is a recent lot, and a red diamond was unusual. The shaded part is normal today."
    )}
  </p>
  <div class="columns thirds">
    for stage in Stage.all {
      <StageStrips
        stage={stage}
        families={families.filter(it => it.stage == stage)}
        terms={terms.stages.at(stage)}
      />
    }
  </div>
  <tooltips.Tooltips/>
}

data Axis { low: Percent, high: Percent }

// All of a stage's families share an axis, so that they can be compared.
fn axis_for(families: [FamilyLosses], terms: StageTerms) -> Axis {
  tenths = families.flat_map(family => family.latest.map(lot => lot.loss.percent.units))
  (least, most) = (min(tenths.min() else 0, 0), max(tenths.max() else 0, terms.most_loss.units))

  // Its ends are multiples of 5%.
  Axis { low: Percent.units(least.floor_div(50) * 50), high: Percent.units((most / 50 + 1) * 50) }
}

fn Axis.position(self, loss: Percent) -> F64 {
  F64((loss - @low).units) * 100.0 / F64((@high - @low).units)
}

view StageStrips(stage: Stage, families: [FamilyLosses], terms: StageTerms) {
  live axis = axis_for(families, terms)

  <StageCard stage={stage}>
    <dl class="facts">
      <div><dt>{translate("Normal loss")}</dt><dd>{normal_range(terms)}</dd></div>
    </dl>
    for family in families { <Strip family={family} axis={@axis} terms={terms}/> }
    if not families.is_empty() {
      <div class="axis"><span>{percent(@axis.low)}</span><span>{percent(@axis.high)}</span></div>
    }
  </StageCard>
}

view Strip(family: FamilyLosses, axis: Axis, terms: StageTerms) {
  live start = axis.position(terms.least_loss)

  <div class="strip">
    <p>
      <strong>{unmarked(family.name)}</strong>" "
      <span>{change_summary(family.weight_in, family.weight_out)}</span>
    </p>
    <div class="line">
      <i
        class="normal"
        style.inset-inline-start="{@start}%"
        style.width="{axis.position(terms.most_loss) - @start}%"
      ></i>
      for lot in family.latest {
        label: Text = "{lot_title(lot.number)}: {loss_summary(lot.loss)}"
        <a
          href="/lots/{lot.number}"
          class="dot"
          class.unusual={lot.loss.verdict is not :normal}
          style.inset-inline-start="{axis.position(lot.loss.percent)}%"
          aria-label={label}
          data-tip={label}
        ></a>
      }
    </div>
  </div>
}
