// The rules of index notation: which indices are free, and what size each one has.
import ./problem { Problem }
import ./syntax { Name }

pub spec fn times_used(uses: [Name], index: Str) -> Int { uses.count(use => use.text == index) }

pub spec fn once_in(uses: [Name]) -> [Name] { uses.filter(use => times_used(uses, use.text) == 1) }

// Takes every use of an index in one term, and returns the free ones.
pub fn free_indices(uses: [Name]) -> List<Name> {
  claim fails == any use in uses { times_used(uses, use.text) > 2 }
  claim if succeeds { result == once_in(uses) }

  for use in uses {
    if uses.count(other => other.text == use.text) > 2 {
      message = "index {use.text} appears more than twice in one term"
      fail Problem { at: use.at, message }
    }
  }

  uses.filter(use => uses.count(other => other.text == use.text) == 1)
}

pub fn is_among(index: Name, indices: [Name]) -> Bool {
  indices.any(other => other.text == index.text)
}

fn listed(indices: [Name]) -> Text {
  if indices.is_empty() { "none" } else { indices.map(index => index.text).sorted().join(", ") }
}

pub spec fn have_same_names(firsts: [Name], seconds: [Name]) -> Bool {
  (every index in firsts {
    any other in seconds { other.text == index.text }
  })
    and every index in seconds {
      any other in firsts { other.text == index.text }
    }
}

// `owner` says whose free indices `expected` are, and `at` is where the other term starts.
pub fn demand_same_free(expected: [Name], found: [Name], owner: Str, at: Size) {
  claim succeeds == have_same_names(expected, found)

  if expected.all(index => is_among(index, found))
      and found.all(index => is_among(index, expected)) {
    return
  }

  message = "free indices differ: this term has {listed(found)}, but {owner} has {listed(expected)}"
  fail Problem { at, message }
}

// The size of one use of an index, and the tensor whose declaration gave it.
pub data Extent { size: Int, tensor: Text }

// Two uses of indices that have to run over the same values.
pub data Link { first: Name, second: Name }

// The keys are the uses' offsets in the file.
pub type Extents = Map<Size, Extent>

pub spec fn links_agree(links: [Link], sizes: Extents) -> Bool {
  every link in links {
    sizes.get(link.first.at)?.size == sizes.get(link.second.at)?.size
  }
}

pub spec fn keeps_sizes(sizes: Extents, declared: Extents) -> Bool {
  every at: Size {
    if declared.get(at) is some(extent) { sizes.get(at)?.size == extent.size }
  }
}

// Gives each linked use the size of its partner. Only delta and the left side of an undeclared
// result start without a size.
pub fn spread_sizes(take declared: Extents, links: [Link]) -> Extents {
  claim if succeeds { links_agree(links, result) }
  claim if succeeds {
    every at, extent in old declared { result.get(at) == extent }
  }

  // It only refuses if no choice of sizes would do, and only gives a size that every choice has.
  claim every choice: Extents {
    if links_agree(links, choice) and keeps_sizes(choice, old declared) {
      succeeds and keeps_sizes(choice, result)
    }
  }

  var extents = declared
  loop {
    // Each size so far was forced, so a mismatch means that there's no choice that works.
    invariant every choice: Extents {
      if links_agree(links, choice) and keeps_sizes(choice, old declared) {
        keeps_sizes(choice, extents)
      }
    }

    known = extents.size
    for link in links {
      match (extents.get(link.first.at), extents.get(link.second.at)) {
        (some(first), some(second)) => if first.size != second.size {
          fail mismatch(link.second, first, second)
        }
        (some(first), none) => extents[link.second.at] = first
        (none, some(second)) => extents[link.first.at] = second
        (none, none) => {}
      }
    }

    if extents.size == known { return extents }
  }
}

fn mismatch(index: Name, first: Extent, second: Extent) -> Problem {
  message = "dimensions differ: index {index.text} gets size {first.size} from {first.tensor}, "
    + "but size {second.size} from {second.tensor}"
  Problem { at: index.at, message }
}
