// What a formula means.
import unicode
import ./formula { Call, Formula, Function, Operator, Reference }
import ./grid { Address, Area, Axis, Strip }
import ./lookup { Search }
import ./number { Number }
import ./value { Fault, PassedOn, Value }

// A cell that isn't here is blank.
pub type Values = Map<Address, Value>

// What the cell `home` shows when it holds `written`.
pub fn value_of(written: Formula, home: Address, values: Values) -> Value {
  if written is :literal(constant) { return constant }

  found = Context { home, values }.outcome(written)
  if found is :blank { :number(number.zero) } else { found }
}

// Whether the formula gives a fault that it didn't read from another cell.
pub fn makes_fault(written: Formula, home: Address, values: Values) -> Bool {
  _ = Context { home, values }.value(written) catch e { return e is Fault(_) }
  false
}

// The first fault that an IFERROR in the formula catches.
pub fn hidden_fault(written: Formula, home: Address, values: Values) -> Fault? {
  if not written.calls().any(call => call.function is :if_error) { return none }
  Context { home, values }.first_caught(written)
}

// The line that a call searches, if it's a lookup whose search is banded.
pub fn banded_line(call: Call, home: Address, values: Values) -> Strip? {
  if call.function is not :position | :lookup_down | :lookup_across { return none }

  context = Context { home, values }
  search = context.search(call.function, call.arguments) catch _ { return none }
  if search is :exact { return none }

  area = context.area(call.arguments[1]) catch _ { return none }
  if call.function is :position {
    area.as_strip()
  } else {
    area.first_line(search_axis(call.function))
  }
}

fn search_axis(function: Function) -> Axis {
  if function is :lookup_across { :across } else { :down }
}

type Context { home: Address, values: read Values }

// This returns a fault, where `value` fails with it.
fn Context.outcome(self, written: Formula) -> Value {
  @value(written) catch e {
    match e {
      Fault(fault) => :fault(fault)
      PassedOn(passed) => :fault(passed.fault)
    }
  }
}

fn Context.value(self, written: Formula) -> Value {
  match written {
    :literal(constant) => unless_fault(constant)
    :cell(reference) => @cell(@locate(reference))
    :range(_, _) => panic("the parser allows a range only in a list, or as a table")
    :negate(operand) => :number(number.negate(@number(operand)))
    :binary(operator, left, right) => apply(operator, @value(left), @value(right))
    :call(function, arguments) => @call(function, arguments)
  }
}

fn Context.locate(self, reference: Reference) -> Address {
  reference.resolve(@home) else fail Fault.bad_reference
}

fn Context.cell(self, cell: Address) -> Value {
  found = @values.get(cell) else :blank
  if found is :fault(fault) { fail PassedOn { fault } }
  found
}

fn Context.number(self, written: Formula) -> Number { as_number(@value(written)) }

// As in a spreadsheet, a cell that holds text or nothing is left out of a list.
fn Context.numbers(self, arguments: [Formula]) -> List<Number> {
  var numbers = List<Number>()
  for argument in arguments {
    match argument {
      :cell(_) => if @value(argument) is :number(amount) { numbers.push(amount) }
      :range(from, to) => for cell in Area.between(@locate(from), @locate(to)).filled(@values) {
        if @cell(cell) is :number(amount) { numbers.push(amount) }
      }
      else => numbers.push(@number(argument))
    }
  }

  numbers
}

spec fn rounding_of(function: Function) -> Round? {
  match function {
    :round => :half_up
    :round_down => :down
    :round_up => :up
    else => none
  }
}

fn Context.call(self, function: Function, arguments: [Formula]) -> Value {
  // These give the exact answer for their arguments, and an error only if there's none.
  claim every amounts: List<Number> {
    if function is :sum | :average and @numbers(arguments) returns found and found == amounts {
      answer = if succeeds { amount_in(result) } else { none }
      count = if function is :sum { 1 } else { amounts.size }
      number.is_nearest(answer, number.total_units(amounts), count)
    }
  }

  claim if rounding_of(function) is some(rounding) and arguments.size == 2 {
    if @number(arguments[0]) returns amount and @number(arguments[1]) returns digits {
      answer = if succeeds { amount_in(result) } else { none }
      number.is_rounded(answer, amount.units, digits.units / number.unit(), rounding)
    }
  }

  match function {
    :sum => fitted(number.total_over(@numbers(arguments), 1))
    :average => average(@numbers(arguments))
    :least => :number(@numbers(arguments).min() else number.zero)
    :greatest => :number(@numbers(arguments).max() else number.zero)
    :all_true => truth(@conditions(arguments).all(holds => holds))
    :any_true => truth(@conditions(arguments).has(true))
    :opposite => truth(@number(arguments[0]) == number.zero)
    :choose => @choose(arguments)
    :if_error => @value(arguments[0]) catch _ { @value(arguments[1]) }
    :absolute => absolute(@number(arguments[0]))
    :round => @round(arguments, :half_up)
    :round_down => @round(arguments, :down)
    :round_up => @round(arguments, :up)
    :index => @index(arguments)
    :position => @position(arguments)
    :lookup_down | :lookup_across => @look_up(function, arguments)
  }
}

fn Context.area(self, written: Formula) -> Area {
  :range(from, to) = written else panic("the parser allows only a range as a table")
  Area.between(@locate(from), @locate(to))
}

// Like an operator, a lookup works out all of its arguments before it objects to text.
fn Context.index(self, arguments: [Formula]) -> Value {
  given = arguments[1..].map(argument => @value(argument))
  positions = given.map(position => number.whole_part(as_number(position)))
  area = @area(arguments[0])
  if positions is [row, column] { return @cell(lookup.cell_at(area, row, column)) }
  @cell(lookup.nth_cell(area, positions[0]))
}

fn Context.position(self, arguments: [Formula]) -> Value {
  key = @value(arguments[0])
  search = @search(:position, arguments)
  line = @area(arguments[1]).as_strip() else fail Fault.not_available
  :number(Number { units: number.one.units * lookup.find(key, line, search, @values) })
}

fn Context.look_up(self, function: Function, arguments: [Formula]) -> Value {
  key = @value(arguments[0])
  given = @value(arguments[2])
  search = @search(function, arguments)
  nth = number.whole_part(as_number(given))
  @cell(lookup.cell_for(key, @area(arguments[1]), search_axis(function), nth, search, @values))
}

// The last argument says how to search, and may be omitted.
fn Context.search(self, function: Function, arguments: [Formula]) -> Search {
  written = arguments.get(function.fewest) else return :rising
  kind = @number(written)
  if kind == number.zero { return :exact }
  if function is :position and kind < number.zero { :falling } else { :rising }
}

fn Context.conditions(self, arguments: [Formula]) -> List<Bool> {
  numbers = @numbers(arguments)
  if numbers.is_empty() { fail Fault.wrong_type }
  numbers.map(amount => amount != number.zero)
}

// A fault in the branch that isn't chosen doesn't count.
fn Context.choose(self, arguments: [Formula]) -> Value {
  if @number(arguments[0]) != number.zero { return @value(arguments[1]) }
  if arguments.get(2) is some(otherwise) { @value(otherwise) } else { truth(false) }
}

// An IFERROR in a branch that isn't chosen catches nothing.
fn Context.first_caught(self, written: Formula) -> Fault? {
  match written {
    :literal(_) | :cell(_) | :range(_, _) => none
    :negate(operand) => @first_caught(operand)
    :binary(_, left, right) => @first_caught(left) else @first_caught(right)
    :call(:if_error, arguments) => {
      if @first_caught(arguments[0]) is some(inner) { return inner }
      if @outcome(arguments[0]) is :fault(fault) { fault } else { none }
    }
    :call(:choose, arguments) => {
      if @first_caught(arguments[0]) is some(inner) { return inner }
      condition = @number(arguments[0]) catch _ { return none }
      @first_caught(try arguments.get(if condition != number.zero { 1 } else { 2 }))
    }
    :call(_, arguments) => arguments.filter_map(argument => @first_caught(argument)).first()
  }
}

fn Context.round(self, arguments: [Formula], rounding: Round) -> Value {
  claim if rounding is :half_up | :down | :up
      and arguments.size == 2
      and @number(arguments[0]) returns amount
      and @number(arguments[1]) returns digits {
    answer = if succeeds { amount_in(result) } else { none }
    number.is_rounded(answer, amount.units, digits.units / number.unit(), rounding)
  }

  fitted(number.round(@number(arguments[0]), number.whole_part(@number(arguments[1])), rounding))
}

spec fn amount_in(found: Value) -> Number? {
  if found is :number(amount) { amount } else { none }
}

// `a` and `b` count units.
spec fn is_answer(answer: Number?, operator: Operator, a: Int, b: Int) -> Bool {
  match operator {
    :add => number.is_nearest(answer, a + b, 1)
    :subtract => number.is_nearest(answer, a - b, 1)
    :multiply => number.is_nearest(answer, a * b, number.unit())
    :divide => number.is_nearest(answer, a * number.unit(), b)
    :power => if b % number.unit() == 0 {
      number.is_power(answer, a, b / number.unit())
    } else {
      number.has_fractional_edges(answer, a, b)
    }
    :equal => is_truth(answer, a == b)
    :not_equal => is_truth(answer, a != b)
    :less => is_truth(answer, a < b)
    :greater => is_truth(answer, a > b)
    :at_most => is_truth(answer, a <= b)
    :at_least => is_truth(answer, a >= b)
  }
}

spec fn is_truth(answer: Number?, holds: Bool) -> Bool {
  answer is some(found) and found.units == if holds { number.unit() } else { 0 }
}

fn apply(operator: Operator, left: Value, right: Value) -> Value {
  // On two numbers, each operator gives the proved answer, and an error only if there's none.
  claim if left is :number(a) and right is :number(b) {
    is_answer(if succeeds { amount_in(result) } else { none }, operator, a.units, b.units)
  }

  match operator {
    :add => fitted(number.add(as_number(left), as_number(right)))
    :subtract => fitted(number.subtract(as_number(left), as_number(right)))
    :multiply => fitted(number.multiply(as_number(left), as_number(right)))
    :divide => divide(as_number(left), as_number(right))
    :power => power(as_number(left), as_number(right))
    :equal => truth(not is_less(left, right) and not is_less(right, left))
    :not_equal => truth(is_less(left, right) or is_less(right, left))
    :less => truth(is_less(left, right))
    :greater => truth(is_less(right, left))
    :at_most => truth(not is_less(right, left))
    :at_least => truth(not is_less(left, right))
  }
}

// Numbers come before text, case is ignored, and a blank equals both 0 and "".
fn is_less(left: Value, right: Value) -> Bool {
  match (left, right) {
    (:text(a), :text(b)) => unicode.lower(a) < unicode.lower(b)
    (:blank, :text(b)) => not b.is_empty()
    (:text(_), _) => false
    (_, :text(_)) => true
    else => as_number(left) < as_number(right)
  }
}

fn divide(a: Number, b: Number) -> Value {
  if b == number.zero { fail Fault.division_by_zero }
  fitted(number.divide(a, b))
}

fn power(base: Number, exponent: Number) -> Value {
  if base == number.zero and exponent < number.zero { fail Fault.division_by_zero }
  whole = number.to_whole(exponent) else return fitted(number.fractional_power(base, exponent))
  fitted(number.power(base, whole))
}

fn average(numbers: [Number]) -> Value {
  if numbers.is_empty() { fail Fault.division_by_zero }
  fitted(number.total_over(numbers, numbers.size))
}

fn absolute(amount: Number) -> Value {
  :number(if amount < number.zero { number.negate(amount) } else { amount })
}

fn as_number(found: Value) -> Number {
  match found {
    :blank => number.zero
    :number(amount) => amount
    :text(_) => fail Fault.wrong_type
    :fault(fault) => fail fault
  }
}

fn unless_fault(found: Value) -> Value {
  if found is :fault(fault) { fail fault }
  found
}

fn fitted(amount: Number?) -> Value { :number(amount else fail Fault.bad_number) }

fn truth(holds: Bool) -> Value {
  :number(if holds { number.one } else { number.zero })
}
