// The names of things that several screens show, in the reader's language.
import messages { translate }
import ../../share/stages { Stage }

pub fn stage_name(stage: Stage) -> Text {
  match stage {
    :sorting => translate("Sorting")
    :washing => translate("Washing")
    :pelleting => translate("Pellet making")
  }
}
