// Weights, money and percentages as the reader writes them.
import locale
import messages
import ../../share/agreement { StageTerms }
import ../../share/amounts { Kilos, Percent, Pounds }
import ../../src/lot_view { LossView }

pub fn kilos(weight: Kilos) -> Text { say(:kilos(locale.number(weight))) }
pub fn pounds(amount: Pounds) -> Text { say(:pounds(locale.number(amount, decimals: 2))) }
pub fn percent(part: Percent) -> Text { say(:percent(locale.number(part))) }

pub fn normal_range(terms: StageTerms) -> Text {
  say(:range(percent(terms.least_loss), percent(terms.most_loss)))
}

pub fn lot_title(number: Int) -> Text { say(:lot(number)) }
pub fn sale_title(number: Int) -> Text { say(:sale(number)) }
pub fn payout_title(number: Int) -> Text { say(:payout(number)) }

pub fn loss_summary(loss: LossView) -> Text {
  summary(loss.weights.weight_in - loss.weights.weight_out, loss.percent)
}

// The same for a total over several lots.
pub fn change_summary(weight_in: Kilos, weight_out: Kilos) -> Text {
  lost = weight_in - weight_out
  portion = Percent.from_ratio(lost.units * 100, weight_in.units, :half_up)
  summary(lost, portion else panic("a weight is above 0"))
}

fn summary(lost: Kilos, portion: Percent) -> Text {
  (weight, part) = (kilos(lost.abs()), percent(portion.abs()))
  say(if lost < 0 { :gained(weight, part) } else { :lost(weight, part) })
}

table Say                          | text: Literal? {
  kilos(number: Text)              | `{number} kg`
  pounds(number: Text)             | `EGP {number}`
  percent(number: Text)            | `{number}%`
  range(least: Text, most: Text)   | `{least} to {most}`
  lot(number: Int)                 | `Lot {number}`
  sale(number: Int)                | `Sale {number}`
  payout(number: Int)              | `Payout {number}`
  lost(weight: Text, part: Text)   | `Lost {weight} ({part})`
  gained(weight: Text, part: Text) | `Gained {weight} ({part})`
}

Say is translated
