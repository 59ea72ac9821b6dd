// The terms, which every family can read and a mediator can change.
import editing { Draft }
import locale
import messages { translate }
import ../../share/agreement { StageTerms, Terms }
import ../../share/amounts { Percent }
import ../../share/stages { Stage }
import ../../src/account
import ../../src/terms { Edition }
import ./figures { normal_range, percent }
import ./parts { FormButtons, NumberField, StageCard }
import ./shell { Shell }
import ./words { unmarked }

view TermsScreen() at "/terms" in Shell {
  live editions = await Server.terms.editions()
  live me = await Server.account.me()
  var is_editing = false

  <title>{translate("Terms")}</title>
  <header>
    <hgroup>
      <h1>{translate("Terms")}</h1>
      <p>{translate("A lot keeps the terms that it was opened under.")}</p>
    </hgroup>
    if @me.is_mediator and not @is_editing {
      <button class="primary" on.click={@is_editing = true}>{translate("Set the terms")}</button>
    }
  </header>
  if @is_editing {
    <TermsForm
      current={@editions.first()?.terms else agreement.suggested}
      on.close={@is_editing = false}
    />
  } else if @editions.first() is some(current) {
    <div class="stack current-terms"><EditionCards edition={current}/></div>
  } else {
    <p class="empty">{translate("The mediator hasn't set the terms yet.")}</p>
  }
  if @editions.size > 1 {
    <section>
      <h2>{translate("Earlier terms")}</h2>
      for edition in @editions[1..] {
        <details>
          <summary>{locale.date_time(edition.set_at)}</summary>
          <div class="stack"><EditionCards edition={edition}/></div>
        </details>
      }
    </section>
  }
}

view EditionCards(edition: Edition) {
  <div class="columns thirds">
    for stage in Stage.all {
      agreed = edition.terms.stages.at(stage)
      <StageCard stage={stage}>
        <dl class="facts">
          <div><dt>{translate("Normal loss")}</dt><dd>{normal_range(agreed)}</dd></div>
          <div><dt>{translate("Share of the sale")}</dt><dd>{percent(agreed.share)}</dd></div>
        </dl>
      </StageCard>
    }
  </div>
  <p>{say(:tolerance(percent(edition.terms.tolerance)))}</p>
  <p class="muted">{say(:set_by(unmarked(edition.set_by), locale.moment_date(edition.set_at)))}</p>
}

view TermsForm(current: Terms, on.close) {
  var draft = Draft.of(current)
  live total: Percent = (@draft.stages.sorting.share.value() else 0)
    + (@draft.stages.washing.share.value() else 0)
    + (@draft.stages.pelleting.share.value() else 0)

  <form
    class="full-width"
    edits={edit @draft}
    key={1}
    on.submit={
      await Server.terms.set(form)
      await on.close()
    }
  >
    <div class="columns thirds">
      <StageFields stage={:sorting} draft={edit @draft.stages.sorting}/>
      <StageFields stage={:washing} draft={edit @draft.stages.washing}/>
      <StageFields stage={:pelleting} draft={edit @draft.stages.pelleting}/>
    </div>
    <output class.danger={@total != 100}>{say(:total(percent(@total)))}</output>
    <div class="short-form">
      <NumberField
        label={translate("How far two scales may differ (%)")}
        value={edit @draft.tolerance}
      />
    </div>
    <FormButtons label={translate("Save")} on.cancel={on.close()}/>
  </form>
}

view StageFields(stage: Stage, edit draft: Draft<StageTerms>) {
  <StageCard stage={stage}>
    <NumberField label={translate("Least normal loss (%)")} value={edit @draft.least_loss}/>
    <NumberField label={translate("Most normal loss (%)")} value={edit @draft.most_loss}/>
    <NumberField label={translate("Share of the sale (%)")} value={edit @draft.share}/>
  </StageCard>
}

table Say                       | text: Literal? {
  tolerance(part: Text)         | `At a handover, the two weights agree if they are within {part} of each other. The one halfway between them then counts.`
  set_by(name: Text, day: Text) | `Set by {name} on {day}`
  total(part: Text)             | `The shares add up to {part}.`
}

Say is translated
