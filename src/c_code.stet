// Prints the loops as a C99 function, one statement for each of theirs.
import ./c_library
import ./division { Division, Divisor }
import ./fraction { Fraction }
import ./functions { Function }
import ./loops { Array, Place, Program, Statement, Step, Value }
import ./model { Index }
import ./syntax

// C's keywords, the macros that compilers define unasked, and the names that the output uses.
const reserved: Set<Text> = Set.of(
  """
    alignas alignof asm auto bool break case char const constexpr continue default do double else
    enum extern false float for goto if inline int long nullptr register restrict return short signed
    sizeof static static_assert struct switch thread_local true typedef typeof typeof_unqual union
    unsigned void volatile while i386 linux unix main SCALAR
    """.words()
    .map(word => Text(word))
)

pub fn can_name_function(name: Str) -> Bool { syntax.is_name(name) and not reserved.has(name) }

// A tensor, an index and one of the compiler's own variables may share a name, but not in C.
type Named = array(Text) | index(Text) | own(Text)

type Printer {
  arrays: [Array],
  names: Map<Named, Text> = Map(),
  taken: Set<Text> = reserved,
  // The name of each constant table, by what follows that name in its declaration.
  tables: Map<Text, Text> = Map(),
  registers: Set<Text> = Set(),
  // A constant in the code that's too large or too small for a float.
  beyond_float: Text? = none,
  code: Text = "",
}

fn Printer.name_for(edit self, thing: Named) -> Text {
  if @names.get(thing) is some(known) { return known }
  var name = match thing {
    :array(wanted) | :index(wanted) | :own(wanted) => copy wanted
  }

  while @taken.has(name) { name += "_" }
  @taken.add(name)
  @names[thing] = name
  name
}

fn Printer.array_name(edit self, id: Int) -> Text { @name_for(:array(@arrays[id].name)) }

fn Printer.index_name(edit self, index: Index) -> Text { @name_for(:index(index.name)) }

fn Printer.line(edit self, depth: Int, text: Str) { @code += "{"  ".repeat(depth)}{text}\n" }

// Fills lines of about 100 columns with the items, each line starting with `margin`.
pub fn wrapped(items: [Text], margin: Str) -> Text {
  var text = "", line = ""
  for item in items {
    if not line.is_empty() and margin.size + line.size + item.size >= 100 {
      text += "{margin}{replace(edit line, "")}\n"
    }

    line += if line.is_empty() { item } else { " {item}" }
  }

  "{text}{margin}{line}\n"
}

// Returns the name of a table with these items. Equal tables are declared once.
fn Printer.table(edit self, purpose: Str, dimensions: Str, items: [Text]) -> Text {
  rest = "{dimensions} = \{\n{wrapped(items.map(item => "{item},"), "    ")}  };"
  if @tables.get(rest) is some(known) { return known }
  name = @name_for(:own("{purpose}{@tables.size + 1}"))
  @tables[rest] = name
  name
}

fn Printer.offset(edit self, indices: [Index]) -> Text {
  var terms = List<Text>(), stride = 1
  for index in reverse indices {
    name = @index_name(index)
    terms.insert(0, if stride == 1 { name } else { "{stride}*{name}" })
    stride *= index.size
  }

  terms.join(" + ")
}

fn Printer.place(edit self, place: Place) -> Text {
  match place {
    :register(register) => {
      name = @name_for(:own(register.name))
      @registers.add(name)
      name
    }
    :entry(id, []) => "{if @arrays[id].role == :output { "*" } else { "" }}{@array_name(id)}"
    :entry(id, indices) => {
      var slot = @offset(indices)
      if @arrays[id].layout.packing is some(packing) {
        items = packing.slot_at.map(number => "{number}")
        slot = "{@table("slot", "[{items.size}]", items)}[{slot}]"
      }

      "{@array_name(id)}[{slot}]"
    }
  }
}

fn Printer.value(edit self, value: Value) -> Text {
  match value {
    :number(number) => "{number}"
    :stored(place) => @place(place)
  }
}

// The nearest double, in digits that C doesn't read as an integer.
fn Printer.floating_constant(edit self, number: Fraction) -> Text {
  nearest = number.to_float() else panic("a number outside a double's range is refused")
  digits = "{nearest}"
  is_normal = F32.smallest_normal() <= F32(nearest).abs() <= F32.max_value()
  if not is_normal and not number.is_zero() { @beyond_float = digits }
  if digits.has('.') or digits.has('e') { digits } else { "{digits}.0" }
}

// A number is converted, or else C would divide two integers, and warn about fabs(2).
fn Printer.argument(edit self, value: Value) -> Text {
  "{if value is :number(_) { "(SCALAR)" } else { "" }}{@value(value)}"
}

// A number is rounded just as it is anywhere else, so that a value which is clamped to it equals
// it.
fn Printer.divisor(edit self, divisor: Divisor<Value>) -> Text {
  match divisor {
    :value(value) => @argument(value)
    :number(number) => {
      if number.to_whole() is some(whole) { return @argument(:number(whole)) }
      "(SCALAR){@floating_constant(number)}"
    }
  }
}

fn Printer.division(edit self, division: Division<Value>) -> Text {
  dividend = if division.dividend is some(value) { @argument(value) } else { "1" }
  "{dividend} / {@divisor(division.divisor)}"
}

fn Printer.call(edit self, function: Function, arguments: [Value]) -> Text {
  given = arguments.map(argument => @argument(argument))
  "{function.in_c}({given.join(", ")})"
}

fn Printer.open_list(edit self, indices: [Index], rows: [List<Int>], depth: Int) {
  items = rows.map(row => "\{{row.map(value => "{value}").join(",")}}")
  entries = @table("entries", "[{rows.size}][{indices.size}]", items)
  row = @name_for(:own("n{depth}"))
  @line(depth, "for (int {row} = 0; {row} < {rows.size}; {row}++) \{")
  values = List.filled_by(indices.size, at => "{@index_name(indices[at])} = {entries}[{row}][{at}]")
  @line(depth + 1, "const int {values.join(", ")};")
}

fn Printer.statements(edit self, body: [Statement], depth: Int) {
  for statement in body {
    inner = match statement {
      :count(index, inner) => {
        name = @index_name(index)
        @line(depth, "for (int {name} = 0; {name} < {index.size}; {name}++) \{")
        inner
      }
      :list(indices, rows, inner) => {
        @open_list(indices, rows, depth)
        inner
      }
      :if_equal(first, second, inner) => {
        @line(depth, "if ({@index_name(first)} == {@index_name(second)}) \{")
        inner
      }
      :assign(place, operator, factors) => {
        product = factors.map(factor => @value(factor)).join(" * ")
        @line(depth, "{@place(place)} {operator.symbol} {product};")
        continue
      }
      :constant(array, number) => {
        @line(depth, "{@place(:entry(array, []))} = {@floating_constant(number)};")
        continue
      }
      :call(array, function, arguments) => {
        @line(depth, "{@place(:entry(array, []))} = {@call(function, arguments)};")
        continue
      }
      :divide(array, division) => {
        @line(depth, "{@place(:entry(array, []))} = {@division(division)};")
        continue
      }
    }

    @statements(inner, depth + 1)
    @line(depth, "}")
  }
}

fn Printer.declaration(edit self, id: Int) -> Text {
  array = @arrays[id]
  name = @array_name(id)
  if array.layout.sizes.is_empty() {
    return "SCALAR {if array.role == :output { "*" } else { "" }}{name}"
  }

  "{if array.role == :input { "const " } else { "" }}SCALAR {name}[{array.layout.slot_count()}]"
}

fn Printer.step(edit self, step: Step) {
  @code += "\n"
  @line(1, "// {step.formula}")
  if @arrays[step.target].role == :intermediate { @line(1, "{@declaration(step.target)};") }
  @statements(step.body, 1)
}

// C99 has no static assertion, and can't size an array by a floating value. But only for a floating
// type do these two sums have the same size.
const floating_point_check = """
    (void)sizeof(char[sizeof((SCALAR)0 + 0LL) == sizeof((SCALAR)0 + 0.0f)
      ? 1 : -1]);  // SCALAR has to be float or double, and not an integer type.

  """

// The reason is on the same line, which is the one that a C compiler shows.
fn range_check(constant: Str) -> Text {
  "  (void)sizeof(char[sizeof(SCALAR) > sizeof(float) ? 1 : -1]);"
    + "  // SCALAR has to be double: {constant} is outside a float's normal range.\n"
}

fn needs_floating_point(program: Program) -> Bool {
  program.steps.any(
    step => step.body.any(
      statement => statement is :constant(_, _) | :call(_, _, _) | :divide(_, _)
    )
  )
}

// The functions of math.h that the code calls. No call is inside a loop.
fn library_calls(program: Program) -> List<Text> {
  program.steps.flat_map(step => step.body).filter_map(statement => {
    :call(_, called, _) = statement else return none
    some(Text(called.in_c))
  })
}

pub data NameIsInMathHeader {}

pub fn function(program: Program, name: Str) -> Text {
  called = library_calls(program)
  var printer = Printer { arrays: program.arrays }
  if not called.is_empty() {
    if c_library.math_constants_and_types.has(name) { fail NameIsInMathHeader {} }
    printer.taken.add_all(c_library.math_constants_and_types)
    printer.taken.extend(called)
  }

  parameters = program.parameters.map(parameter => printer.declaration(parameter.array))
  for step in program.steps { printer.step(step) }

  var text = if called.is_empty() { "" } else { "#include <math.h>\n\n" }
  text += "#ifndef SCALAR\n#define SCALAR double\n#endif\n\n"
  text += "void {name}(\n  {parameters.join(",\n  ")}\n) \{\n"
  for rest, table in printer.tables { text += "  static const int {table}{rest}\n" }
  if not printer.registers.is_empty() {
    text += "  SCALAR {printer.registers.keys().join(", ")};\n"
  }

  if needs_floating_point(program) { text += floating_point_check }
  if printer.beyond_float is some(constant) { text += range_check(constant) }

  // This quiets the C compiler's warning about an input that the result doesn't depend on.
  read = Set.of(program.steps.flat_map(step => step.reads))
  for id, array in program.arrays {
    if array.role == :input and not read.has(id) { text += "  (void){printer.array_name(id)};\n" }
  }

  "{text}{printer.code}}\n"
}
