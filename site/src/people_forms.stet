// The forms that invite someone, and that place them in a family.
import editing { Draft }
import messages { translate }
import ../../src/families { Family }
import ../../src/people { Person }
import ../../src/roles { Role }
import ./layout { Field }
import ./parts { FormButtons, FormDialog }
import ./words { role_name, stage_name, unmarked }

pub view InviteDialog(workshops: [Family], is_admin: Bool, on.close) {
  <FormDialog title={translate("Invite someone")} on.close={on.close()}>
    <form
      on.submit={
        await Server.people.invite(form)
        await on.close()
      }
    >
      <Field label={translate("Their name")} name="name" required autocomplete="off"/>
      <Field
        label={translate("Their email")}
        name="email"
        type="email"
        required
        autocomplete="off"
      />
      <label>
        {translate("Their family")}
        <select name="family_id"><FamilyOptions workshops={workshops}/></select>
      </label>
      <label>
        {translate("Their role")}
        <select name="role">
          for role in Role.all.filter(it => is_admin or it is :member) key role {
            <option value={role}>{role_name(role)}</option>
          }
        </select>
      </label>
      if is_admin {
        <p class="muted">
          {translate("An admin can demote or disable any other admin, including you.")}
        </p>
      }
      <FormButtons label={translate("Invite")} on.cancel={on.close()}/>
    </form>
  </FormDialog>
}

pub view PlaceDialog(person: Person, workshops: [Family], on.close) {
  var draft = Draft.of(person.family_id)

  <FormDialog title={person.tag.name} on.close={on.close()}>
    <form
      edits={edit @draft}
      key={person.id}
      on.submit={
        await Server.people.place(person.id, form)
        await on.close()
      }
    >
      <p class="muted">{say(:warning(person.email))}</p>
      <label>
        {translate("Their family")}
        <select value={edit @draft}><FamilyOptions workshops={workshops}/></select>
      </label>
      <FormButtons label={translate("Save")} on.cancel={on.close()}/>
    </form>
  </FormDialog>
}

view FamilyOptions(workshops: [Family]) {
  <option value="">{translate("No family")}</option>
  for family in workshops {
    <option value={family.id}>"{unmarked(family.name)} ({stage_name(family.trade)})"</option>
  }
}

table Say              | text: Literal? {
  warning(email: Text) | `Whoever signs in as {email} will see this family's lots, and record weights in its name.`
}

Say is translated
