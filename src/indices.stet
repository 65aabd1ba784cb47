// The rules of index notation: which indices are free, and what size each one has.
import ./problem { Problem }
import ./syntax { Name }

spec fn times_used(uses: [Name], index: Str) -> Int { uses.count(use => use.text == index) }

// Takes every use of an index in one term, and returns the free ones.
pub fn free_indices(uses: [Name]) -> List<Name> {
  claim fails == any use in uses { times_used(uses, use.text) > 2 }
  claim if succeeds {
    result == uses.filter(use => times_used(uses, use.text) == 1)
  }

  for use in uses {
    if uses.count(other => other.text == use.text) > 2 {
      message = "index {use.text} appears more than twice in one term"
      fail Problem { at: use.at, message }
    }
  }

  uses.filter(use => uses.count(other => other.text == use.text) == 1)
}

pub fn is_among(index: Name, indices: [Name]) -> Bool {
  indices.any(other => other.text == index.text)
}

fn listed(indices: [Name]) -> Text {
  if indices.is_empty() { "none" } else { indices.map(index => index.text).sorted().join(", ") }
}

// `owner` says whose free indices `expected` are, and `at` is where the other term starts.
pub fn demand_same_free(expected: [Name], found: [Name], owner: Str, at: Size) {
  claim succeeds
    == ((every index in expected {
      any other in found { other.text == index.text }
    })
      and (every index in found {
        any other in expected { other.text == index.text }
      }))

  if expected.all(index => is_among(index, found))
      and found.all(index => is_among(index, expected)) {
    return
  }

  message = "free indices differ: this term has {listed(found)}, but {owner} has {listed(expected)}"
  fail Problem { at, message }
}

// The size of one use of an index, and the tensor whose declaration gave it.
pub data Extent { size: Int, tensor: Text }

// Two uses of indices that have to run over the same values.
pub data Link { first: Name, second: Name }

// Gives each linked use the size of its partner. The keys are the uses' offsets in the file. Only
// delta and the left side of an undeclared result start without a size.
pub fn spread_sizes(take declared: Map<Size, Extent>, links: [Link]) -> Map<Size, Extent> {
  claim if succeeds {
    every link in links {
      result.get(link.first.at)?.size == result.get(link.second.at)?.size
    }
  }

  claim if succeeds {
    every at, extent in old declared { result.get(at) == extent }
  }

  var extents = declared
  loop {
    known = extents.size
    for link in links {
      match (extents.get(link.first.at), extents.get(link.second.at)) {
        (some(first), some(second)) => if first.size != second.size {
          fail mismatch(link.second, first, second)
        }
        (some(first), none) => extents[link.second.at] = first
        (none, some(second)) => extents[link.first.at] = second
        (none, none) => {}
      }
    }

    if extents.size == known { return extents }
  }
}

fn mismatch(index: Name, first: Extent, second: Extent) -> Problem {
  message = "dimensions differ: index {index.text} gets size {first.size} from {first.tensor}, "
    + "but size {second.size} from {second.tensor}"
  Problem { at: index.at, message }
}
