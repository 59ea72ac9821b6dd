// A lot's way down the chain: each weighing, and between them what each stage lost.
import messages { translate }
import ../../src/lot_view { CheckpointView, LossView, LotView, ReadingView, StageView }
import ./figures { kilos, loss_summary, normal_range, pounds }
import ./mediation_forms { RulingButton, SettleButton }
import ./parts { StageIcon }
import ./weighing_cards { CorrectButton }
import ./words { checkpoint_name, stage_name }

pub view Chain(lot: LotView) {
  <ol class="chain">
    for i, point in lot.checkpoints {
      <CheckpointRow lot={lot} point={point}/>
      if lot.stages.get(i) is some(part) { <StageRow lot={lot} part={part}/> }
    }
  </ol>
}

view CheckpointRow(lot: LotView, point: CheckpointView) {
  <li class="checkpoint" class.disputed={point.is_disputed}>
    <header>
      <h3>{checkpoint_name(point.checkpoint)}</h3>
      if not point.is_disputed and lot.allowed.has(:rule(point.checkpoint)) {
        <RulingButton number={lot.number} point={point} label={translate("Change")} class="link"/>
      }
      if point.counted is some(weight) { <strong class="counted">{kilos(weight)}</strong> }
      if point.is_disputed {
        <span class="badge danger">{translate("The weights disagree")}</span>
      }
    </header>
    <dl class="readings">
      for entry in point.readings { <ReadingItem lot={lot} entry={entry}/> }
    </dl>
    if point.ruling is some(ruling) { <p class="decision">{say(:ruled(ruling.reason))}</p> }
  </li>
}

view ReadingItem(lot: LotView, entry: ReadingView) {
  <div>
    <dt>{entry.family}</dt>
    <dd class="reading">{reading_text(entry)}</dd>
    if entry.weight is not none and lot.allowed.has(:weigh(entry.reading)) {
      <dd><CorrectButton lot={lot} entry={entry}/></dd>
    }
  </div>
}

fn reading_text(entry: ReadingView) -> Text {
  if entry.weight is some(weight) { return kilos(weight) }
  if entry.is_sealed {
    translate("Weighed, and hidden for now")
  } else {
    translate("Not weighed yet")
  }
}

view StageRow(lot: LotView, part: StageView) {
  <li class="work stage-{part.stage.name}">
    <StageIcon stage={part.stage}/>
    <div>
      <header>
        <h3>"{stage_name(part.stage)} – "<bdi>{part.family}</bdi></h3>
        if part.loss is some(loss) { <VerdictBadge loss={loss}/> }
      </header>
      <p>
        if part.loss is some(loss) { <span class="loss">{loss_summary(loss)}</span>" – " }
        <span class="muted">{say(:normal(normal_range(part.terms)))}</span>
      </p>
      <SettlementNote lot={lot} part={part}/>
    </div>
  </li>
}

view SettlementNote(lot: LotView, part: StageView) {
  loss = part.loss else return
  settlement = loss.settlement else return
  taken = part.deducted + (lot.due?.division.taken.at(part.stage) else 0)

  <div class="decision">
    <p>
      if settlement.deduction == 0 {
        {say(:accepted(settlement.reason))}
      } else if lot.sold == 0 or taken == settlement.deduction {
        {say(:deducted(pounds(settlement.deduction), settlement.reason))}
      } else if lot.left == 0 {
        {say(:whole_share(pounds(taken), pounds(settlement.deduction), settlement.reason))}
      } else {
        {say(:deducting(pounds(settlement.deduction), settlement.reason))}
      }
    </p>
    if settlement.deduction > 0 and not lot.payouts.is_empty() and lot.status is not :paid {
      <p class="remaining">{say(:remaining(pounds(part.deducted), pounds(part.to_deduct)))}</p>
    }
    if lot.allowed.has(:settle(part.stage)) {
      <SettleButton
        number={lot.number}
        part={part}
        loss={loss}
        label={translate("Change")}
        class="link"
      />
    }
  </div>
}

view VerdictBadge(loss: LossView) {
  if loss.settlement is not none {
    <span class="badge warning">{translate("Settled")}</span>
  } else {
    match loss.verdict {
      :normal => <span class="badge success">{translate("Normal")}</span>
      :too_high => <span class="badge danger">{translate("Unusually high")}</span>
      :too_low => <span class="badge danger">{translate("Unusually low")}</span>
    }
  }
}

table Say                               | text: Literal? {
  normal(range: Text)                   | `Normal loss is {range}`
  ruled(reason: Text)                   | `The mediator set the weight that counts: {reason}`
  accepted(reason: Text)                | `The mediator accepted this: {reason}`
  deducted(amount: Text, reason: Text)  | `The mediator deducted {amount}: {reason}`
  deducting(amount: Text, reason: Text) | `The mediator set a deduction of {amount}: {reason}`
  remaining(taken: Text, rest: Text)    | `Payouts have taken {taken} so far, and {rest} remains to be deducted.`
  whole_share(share: Text, amount: Text, reason: Text) | `The mediator deducted {share}, the whole share, in place of {amount}: {reason}`
}

Say is translated
