// The mediator's list of the family workshops, by trade.
import editing { Draft }
import icons { Icon }
import messages { translate }
import ../../share/stages { Stage }
import ../../src/families { Family }
import ./layout { Field }
import ./parts { AccountName, FormButtons, FormDialog, StageCard }
import ./shell { Shell }
import ./words { stage_name }

view FamiliesScreen() at "/families" in Shell {
  live all = await Server.families.list()
  var is_adding = false

  <title>{translate("Families")}</title>
  <header>
    <h1>{translate("Families")}</h1>
    <a class="button" href="/families/people">{translate("People")}</a>
    <button class="primary" on.click={@is_adding = true}>{translate("Add a family")}</button>
  </header>
  <div class="columns thirds">
    for trade in Stage.all {
      <TradeCard trade={trade} workshops={@all.filter(family => family.trade == trade)}/>
    }
  </div>
  if @is_adding { <NewFamilyDialog on.close={@is_adding = false}/> }
}

view TradeCard(trade: Stage, workshops: [Family]) {
  <StageCard stage={trade}>
    if workshops.is_empty() {
      <p class="muted">{translate("No family does this yet.")}</p>
    }
    <ul class="list">
      for family in workshops { <FamilyRow family={family}/> }
    </ul>
  </StageCard>
}

view FamilyRow(family: Family) {
  var is_renaming = false

  <li>
    <div>
      <strong>{family.name}</strong>
      if family.members.is_empty() { <small>{translate("Nobody yet")}</small> }
      for member in family.members { <small><AccountName tag={member}/></small> }
    </div>
    <button
      class="ghost icon"
      aria-label={say(:rename(family.name))}
      on.click={@is_renaming = true}
    >
      <Icon name={icons.pencil}/>
    </button>
    if @is_renaming {
      <RenameDialog family={family} on.close={@is_renaming = false}/>
    }
  </li>
}

view NewFamilyDialog(on.close) {
  <FormDialog title={translate("Add a family")} on.close={on.close()}>
    <form
      on.submit={
        _ = await Server.families.add(form)
        await on.close()
      }
    >
      <Field label={translate("Family's name")} name="name" required autocomplete="off"/>
      <label>
        {translate("Trade")}
        <select name="trade">
          for trade in Stage.all { <option value={trade.name}>{stage_name(trade)}</option> }
        </select>
      </label>
      <p class="muted">{translate("A family's trade can't be changed later.")}</p>
      <FormButtons label={translate("Add")} on.cancel={on.close()}/>
    </form>
  </FormDialog>
}

view RenameDialog(family: Family, on.close) {
  var draft = Draft.of(family.name)

  <FormDialog title={say(:rename(family.name))} on.close={on.close()}>
    <form
      edits={edit @draft}
      key={family.id}
      on.submit={
        await Server.families.rename(family.id, form)
        await on.close()
      }
    >
      <Field label={translate("Family's name")} value={edit @draft} required/>
      <FormButtons label={translate("Save")} on.cancel={on.close()}/>
    </form>
  </FormDialog>
}

table Say              | text: Literal? {
  rename(family: Text) | `Rename {family}`
}

Say is translated
