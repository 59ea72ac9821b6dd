// The names of things that several screens show, in the reader's language.
import messages { translate }
import ../../share/checkpoints { Checkpoint }
import ../../share/stages { Stage }
import ../../src/lot_record { Plastic }
import ../../src/lot_view { Status }
import ../../src/roles { Role }

pub fn stage_name(stage: Stage) -> Text {
  match stage {
    :sorting => translate("Sorting")
    :washing => translate("Washing")
    :pelleting => translate("Pellet making")
  }
}

pub fn role_name(role: Role) -> Text {
  match role {
    :member => translate("Family member")
    :mediator => translate("Mediator")
    :admin => translate("Admin")
  }
}

pub fn checkpoint_name(checkpoint: Checkpoint) -> Text {
  match checkpoint {
    :intake => translate("Before sorting")
    :to_washers => translate("Handover to the washers")
    :to_pellet_makers => translate("Handover to the pellet makers")
    :pellets => translate("Finished pellets")
  }
}

pub fn status_name(status: Status) -> Text {
  match status {
    :held => translate("Needs the mediator")
    :with_sorters => translate("With the sorters")
    :with_washers => translate("With the washers")
    :with_pellet_makers => translate("With the pellet makers")
    :for_sale => translate("Ready to sell")
    :sold => translate("Ready to pay out")
    :partly_sold => translate("Partly sold")
    :paid => translate("Paid out")
    :canceled => translate("Canceled")
  }
}

// These codes are stamped on the plastic itself, so they're the same in every language.
pub fn plastic_code(plastic: Plastic) -> Text { plastic.name.upper_ascii() }

// For typed text that has more after it in its paragraph. An unseen direction mark in it could have
// the rest drawn backward, so that 100.09 reads 90.001. Such a mark can get out of a <bdi> too.
pub fn unmarked(typed: Str) -> Text {
  var text = ""
  for letter in typed.chars {
    if letter is '\u{202a}'..='\u{202e}' | '\u{2066}'..='\u{2069}' { continue }
    text.push_char(letter)
  }

  text
}
