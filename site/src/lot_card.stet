// A lot at a glance, with what it needs from the reader.
import messages { translate }
import ../../src/lot_view { LotView, StageView }
import ./figures { kilos, lot_title }
import ./parts { StatusBadge }
import ./words { plastic_code, unmarked }

// Returns what the lot is waiting for the reader to do, if anything.
pub fn next_task(lot: LotView) -> Text? {
  is_own = lot.stages.any(part => part.is_mine)
  has_weight_to_record = lot.checkpoints.any(point => {
    point.readings.any(it => it.weight is none and lot.allowed.has(:weigh(it.reading)))
  })

  if has_weight_to_record { return translate("Record your weight") }
  if is_own and lot.allowed.has(:sell) { return translate("Record the sale") }

  if not is_own and lot.status is :held { return translate("Settle it") }
  if lot.allowed.has(:pay_out) { return translate("Release the payout") }
  if lot.allowed.any(action => action is :confirm(_)) { return translate("Confirm your share") }
  none
}

pub view LotCard(lot: LotView) {
  live weight = lot.checkpoints.filter_map(point => point.counted).last()

  <a class="card lot-card" href="/lots/{lot.number}">
    <div class="line">
      <h3>{lot_title(lot.number)}</h3>
      <StatusBadge status={lot.status}/>
    </div>
    <div class="line">
      <span class="muted">
        <bdi>{unmarked(lot.description)}</bdi>" – "<bdi>{plastic_code(lot.plastic)}</bdi>
      </span>
      if @weight is some(latest) { <strong class="amount">{kilos(latest)}</strong> }
    </div>
    <div class="route">
      for part in lot.stages { <RouteStep lot={lot} part={part}/> }
    </div>
    if next_task(lot) is some(task) { <span class="button primary next">{task}</span> }
  </a>
}

view RouteStep(lot: LotView, part: StageView) {
  live start = lot.checkpoints[Int(part.stage)]

  <span
    class="stage-{part.stage.name}"
    class.reached={@start.counted is not none or @start.is_disputed}
  >
    {part.family}
  </span>
}
