// The three stages that every lot goes through, in order. A different family does each.
pub type Stage = sorting | washing | pelleting

pub data PerStage<T> { sorting: T, washing: T, pelleting: T }

pub fn PerStage.at<T>(self, stage: Stage) -> read T {
  match stage {
    :sorting => @sorting
    :washing => @washing
    :pelleting => @pelleting
  }
}

pub fn PerStage.set<T>(edit self, stage: Stage, take value: T) {
  match stage {
    :sorting => @sorting = value
    :washing => @washing = value
    :pelleting => @pelleting = value
  }
}
