// What the mediator can do about a lot that's stuck: give a stage to another family, or cancel it.
import calls
import icons { Icon }
import messages { translate }
import widgets/menus
import ../../share/stages { Stage }
import ../../src/families
import ../../src/lot_view { LotView, StageView }
import ../../src/lots
import ./parts { FamilyChoice, FormButtons, FormDialog, ReasonField }

pub view LotMenu(lot: LotView) {
  var reassigning: Stage? = none
  var is_canceling = false

  <menus.Menu class="icon" aria-label={translate("More")}>
    view label() { <Icon name={icons.ellipsis}/> }
    for part in lot.stages if lot.allowed.has(:reassign(part.stage)) {
      <menus.MenuItem on.click={@reassigning = part.stage}>
        {say(:replace(part.family))}
      </menus.MenuItem>
    }
    <menus.MenuItem on.click={@is_canceling = true}>{translate("Cancel this lot")}</menus.MenuItem>
  </menus.Menu>
  for part in lot.stages if part.stage == @reassigning {
    <ReassignDialog number={lot.number} part={part} on.close={@reassigning = none}/>
  }
  if @is_canceling {
    <FormDialog title={translate("Cancel this lot")} on.close={@is_canceling = false}>
      <form on.submit={await Server.lots.cancel(lot.number, form)}>
        <p>{translate("It stays in the book, but can never be paid out.")}</p>
        <ReasonField/>
        <footer>
          <button class="danger">{translate("Yes, cancel it")}</button>
          <button type="button" on.click={@is_canceling = false}>{translate("Keep it")}</button>
        </footer>
      </form>
    </FormDialog>
  }
}

view ReassignDialog(number: Int, part: StageView, on.close) {
  live workshops = Server.families.list()
  live others = (@workshops else []).filter(family => family.id != part.family_id)
  live decision = calls.deciding_on(part.family_id)

  <FormDialog title={say(:replace(part.family))} on.close={on.close()}>
    <form
      on.submit={
        await Server.lots.reassign(number, part.stage, @decision.seen, form)
        await on.close()
      }
    >
      <FamilyChoice
        label={translate("Who will do it instead?")}
        name="family_id"
        workshops={@others}
        trade={part.stage}
      />
      <FormButtons label={translate("Save")} on.cancel={on.close()}/>
    </form>
  </FormDialog>
}

table Say               | text: Literal? {
  replace(family: Text) | `Replace {family}`
}

Say is translated
