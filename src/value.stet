// What a cell can show.
import ./number { Number, Places }

pub table Fault    | code: Str {
  division_by_zero | "#DIV/0!"
  wrong_type       | "#VALUE!"
  bad_number       | "#NUM!"
  bad_reference    | "#REF!"
  not_available    | "#N/A"
}

// A calculation fails with this if it reads a cell that shows a fault, and with a bare Fault if the
// fault begins there.
pub data PassedOn { fault: Fault }

pub type Value = blank | number(Number) | text(Text) | fault(Fault)

pub fn Value.shown(self, places: Places = number.places) -> Text {
  match self {
    :blank => ""
    :number(amount) => number.show(amount, places)
    :text(text) => text
    :fault(fault) => fault.code
  }
}
