// Small views that several screens use.
import browser
import icons { Icon }
import messages { translate }
import widgets/dialog
import ../../share/stages { Stage }
import ../../src/account { NameTag }
import ../../src/families { Family }
import ../../src/lot_view { Status }
import ./layout { Field }
import ./thousands
import ./words { stage_name, status_name, unmarked }

// Its color comes from the `stage-…` class of an element around it.
pub view StageIcon(stage: Stage) {
  <span class="stage-icon">
    match stage {
      :sorting => <Icon name={icons.hand}/>
      :washing => <Icon name={icons.droplets}/>
      :pelleting => <Icon name={icons.grip}/>
    }
  </span>
}

pub view StageCard(stage: Stage, children: view()) {
  <div class="card stack stage-{stage.name}">
    <h2 class="row"><StageIcon stage={stage}/>{stage_name(stage)}</h2>
    children()
  </div>
}

// The number is drawn as a badge, so that one that's typed into a name can't pass for it.
pub view AccountName(tag: NameTag) {
  <span class="name-tag">
    <bdi>{unmarked(tag.name)}</bdi>" "<span class="badge">{say(:account_number(tag.number))}</span>
  </span>
}

pub view StatusBadge(status: Status) {
  <span class="badge {tone(status)}">{status_name(status)}</span>
}

table tone(status: Status) -> Literal {
  :held              => "danger"
  :with_sorters      => "staged stage-sorting"
  :with_washers      => "staged stage-washing"
  :with_pellet_makers or :for_sale or :partly_sold => "staged stage-pelleting"
  :sold              => "success"
  :paid or :canceled => ""
}

// A field of `type="number"` would turn down the digits of an Arabic keyboard.
pub view NumberField(label: Str, ...input) {
  <Field
    label={label}
    inputmode="decimal"
    autocomplete="off"
    required
    on.mount={thousands.drop_marks_on_submit(element)}
    ...
  />
}

pub view ReasonField() {
  <div>
    <label>{translate("Reason")} <textarea name="reason" dir="auto" required></textarea></label>
  </div>
}

pub view FamilyChoice(label: Str, workshops: [Family], trade: Stage, ...select) {
  <div>
    <label>
      {label}
      <select required ...>
        <option value="">{translate("Choose a family")}</option>
        for family in workshops if family.trade == trade {
          <option value={family.id}>{family.name}</option>
        }
      </select>
    </label>
  </div>
}

pub view FormDialog(title: Str, on.close, children: view()) {
  <dialog.Dialog class="form-dialog" aria-label={title} on.close={on.close()}>
    <h2>{title}</h2>
    children()
  </dialog.Dialog>
}

pub view FormButtons(label: Str, on.cancel) {
  <footer>
    <button class="primary">{label}</button>
    <button type="button" on.click={on.cancel()}>{translate("Cancel")}</button>
  </footer>
}

table Say                     | text: Literal? {
  account_number(number: Int) | `#{number}`
}

Say is translated
