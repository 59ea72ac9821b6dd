// The names of things that several screens show, in the reader's language.
import messages { translate }
import ../../share/stages { Stage }
import ../../src/roles { Role }

pub fn stage_name(stage: Stage) -> Text {
  match stage {
    :sorting => translate("Sorting")
    :washing => translate("Washing")
    :pelleting => translate("Pellet making")
  }
}

pub fn role_name(role: Role) -> Text {
  match role {
    :member => translate("Family member")
    :mediator => translate("Mediator")
    :admin => translate("Admin")
  }
}
