// What the families have agreed: the normal loss at each stage, and its share of the proceeds.
import ./amounts { Portion }
import ./stages { PerStage }

pub data StageTerms { least_loss: Portion, most_loss: Portion, share: Portion }
  where least_loss <= most_loss, "The least loss can't be more than the most."

// `tolerance` is how far two scales may differ at a handover, as a part of the larger weight.
pub data Terms { stages: PerStage<StageTerms>, tolerance: Portion }
  where stages.sorting.share + stages.washing.share + stages.pelleting.share == 100,
    "The three shares have to add up to 100%."

// These only fill in the mediator's first form.
pub const suggested = Terms {
  stages: PerStage {
    sorting: StageTerms { least_loss: 5, most_loss: 15, share: 40 },
    washing: StageTerms { least_loss: 4, most_loss: 12, share: 25 },
    pelleting: StageTerms { least_loss: 1, most_loss: 6, share: 35 },
  },
  tolerance: 1,
}
