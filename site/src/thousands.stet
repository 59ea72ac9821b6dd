// Stet reads a figure in Arabic digits, but not the thousands mark that the book writes in one.
import browser

const mark = "٬"

// This runs just before the form reads the field. With an `on.change` or a `form-value` instead,
// Stet would no longer put back what was typed after a reload.
pub fn drop_marks_on_submit(element: HTMLElement) {
  field = element.as<HTMLInputElement>() else panic("a figure is typed in an input")
  form = field.form else panic("each field is in a form")
  form.on_submit(_ => {
    if field.value.contains(mark) { field.value = without_marks(field.value) }
  }, capture: true)
}

// A misplaced mark is left in, so that the form refuses the figure. Swapping the marks for commas
// wouldn't do, since some browsers take a comma for the decimal mark.
fn without_marks(typed: Str) -> Text {
  if is_grouped(typed.trim()) { typed.replace(mark, "") } else { typed }
}

// Whether it begins with groups of three digits, of which the first may be shorter, and has no mark
// after them.
fn is_grouped(figure: Str) -> Bool {
  groups = figure.split_text(mark).list()
  for i, group in groups {
    letters = group.chars.map(it => it)
    digits = letters.find_where(it => not is_digit(it)) else letters.size
    if digits < letters.size and i < groups.size - 1 { return false }
    if i == 0 and (digits is not 1..=3 or letters[0] is '0' | '٠' | '۰') { return false }
    if i > 0 and digits != 3 { return false }
  }

  true
}

fn is_digit(letter: Char) -> Bool { letter is '0'..='9' | '٠'..='٩' | '۰'..='۹' }
