// The compiler's result: scalar loops, which can be counted, run or printed as C line for line.
import ./division { Division }
import ./fraction { Fraction }
import ./functions { Function }
import ./layout { Layout }
import ./model { Index, Role }

pub data Array { name: Text, role: Role, layout: Layout }

// The scalar variables in which sums are added up.
pub type Register = total | subtotal

pub type Place = register(Register) | entry(array: Int, indices: List<Index>)
pub type Value = number(Int) | stored(Place)

pub table Operator | symbol: Str | additions: Int {
  set              | "="         | 0
  add              | "+="        | 1
  subtract         | "-="        | 1
}

pub type Statement =
  | count(Index, body: List<Statement>)
  | list(List<Index>, rows: List<List<Int>>, body: List<Statement>)
  | if_equal(Index, Index, body: List<Statement>)
  | assign(Place, Operator, factors: List<Value>)
  | constant(array: Int, Fraction)
  | call(array: Int, Function, arguments: List<Value>)
  | divide(array: Int, Division<Value>)

// Fills every slot of one array, from the arrays in `reads`. `formula` says how, in index notation.
pub data Step { target: Int, reads: List<Int>, formula: Text, body: List<Statement> }

// `parameters` has the model's id and the array's id of each input and output, as they're declared.
pub data Program { arrays: List<Array>, parameters: List<Parameter>, steps: List<Step> }
pub data Parameter { tensor: Int, array: Int }

// A subtraction counts as an addition. The arithmetic on indices isn't counted.
pub data Count { multiplications: Int = 0, additions: Int = 0, divisions: Int = 0, calls: Int = 0 }

pub fn Count.add(edit self, other: Count, times: Int = 1) {
  @multiplications += other.multiplications * times
  @additions += other.additions * times
  @divisions += other.divisions * times
  @calls += other.calls * times
}

// The value of each loop's index, by its name.
pub type Counters = Map<Text, Int>

pub fn value_of(index: Index, counters: Counters) -> Int {
  counters.get(index.name) else panic("an index is used outside its loop")
}

fn has_condition(body: [Statement]) -> Bool {
  body.any(statement => match statement {
    :count(_, inner) | :list(_, _, inner) => has_condition(inner)
    :if_equal(_, _, _) => true
    :assign(_, _, _) | :constant(_, _) | :call(_, _, _) | :divide(_, _) => false
  })
}

// A loop is only walked through if a condition can make its turns differ.
fn count_operations(body: [Statement], edit counters: Counters) -> Count {
  var count = Count {}
  for statement in body {
    match statement {
      :count(index, inner) if not has_condition(inner) => {
        count.add(count_operations(inner, edit counters), index.size)
      }
      :count(index, inner) => for value in 0..index.size {
        counters[index.name] = value
        count.add(count_operations(inner, edit counters))
      }
      :list(indices, rows, inner) => for row in rows {
        for at, index in indices { counters[index.name] = row[at] }
        count.add(count_operations(inner, edit counters))
      }
      :if_equal(first, second, inner) => if value_of(first, counters)
          == value_of(second, counters) {
        count.add(count_operations(inner, edit counters))
      }
      :assign(_, operator, factors) => {
        count.add(Count { multiplications: factors.size - 1, additions: operator.additions })
      }
      :constant(_, _) => {}
      :divide(_, _) => count.divisions += 1
      :call(_, _, _) => count.calls += 1
    }
  }

  count
}

pub fn Step.operations(self) -> Count {
  var counters = Map<Text, Int>()
  count_operations(@body, edit counters)
}

pub fn Program.operations(self) -> Count {
  var count = Count {}
  for step in @steps { count.add(step.operations()) }
  count
}
