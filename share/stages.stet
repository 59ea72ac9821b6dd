// The three stages that every lot goes through, in order. A different family does each.
pub type Stage = sorting | washing | pelleting
