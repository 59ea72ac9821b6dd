// Weights, money and percentages as the reader writes them.
import locale
import messages
import ../../share/agreement { StageTerms }
import ../../share/amounts { Kilos, Percent, Pounds }

pub fn kilos(weight: Kilos) -> Text { say(:kilos(locale.number(weight))) }
pub fn pounds(amount: Pounds) -> Text { say(:pounds(locale.number(amount, decimals: 2))) }
pub fn percent(part: Percent) -> Text { say(:percent(locale.number(part))) }

pub fn normal_range(terms: StageTerms) -> Text {
  say(:range(percent(terms.least_loss), percent(terms.most_loss)))
}

table Say                        | text: Literal? {
  kilos(number: Text)            | `{number} kg`
  pounds(number: Text)           | `EGP {number}`
  percent(number: Text)          | `{number}%`
  range(least: Text, most: Text) | `{least} to {most}`
}

Say is translated
