// Finds the parts of a pattern that could swap items with each other, such as the two pairs of "two
// pair". What has failed for one would fail for its twins, so the search needn't try every order.

import ./choices { Choices }

// Returns the variables that are interchangeable with this one, given the choices so far.
pub fn twins_of(choices: Choices, variable: Size) -> List<Size> {
  plan = choices.plan
  cell = plan.variables[variable].cells[0]
  place = plan.places[plan.cells[cell].place]
  layout = plan.layouts[place.group]
  var twins = List<Size>()

  // The places of a run aren't interchangeable, since each has its own step.
  if plan.pattern.groups[place.group].run is none {
    width = place.end - place.start
    for at in 0..plan.pattern.groups[place.group].size {
      start = layout.start + at * width
      twin = plan.cells[start + cell - place.start].variable
      if twin != variable and have_same_domains(choices, place.start, start, width) {
        twins.push(twin)
      }
    }
  }

  for other in plan.layouts {
    if other.first_twin != layout.first_twin { continue }
    twin = plan.cells[other.start + cell - layout.start].variable
    if twin != variable
        and have_same_domains(choices, layout.start, other.start, layout.end - layout.start) {
      twins.push(twin)
    }
  }

  twins
}

// Compares the `count` cells from `first` with those from `second`.
pub fn have_same_domains(choices: Choices, first: Size, second: Size, count: Size) -> Bool {
  cells = choices.plan.cells
  for at in 0..count {
    if choices.domains[cells[first + at].variable] != choices.domains[cells[second + at].variable] {
      return false
    }
  }

  true
}
