// Lists the forms that a pattern's matches could take in a bag, such as "a run of 7♥, 8♥ and a
// wild". A form says how many items it takes from each pool, and not which. So "any three products"
// is one form, however many products there are.

import ./bag { Bag }
import ./choices { Choices, Domain }
import ./plan { Plan }
import ./pools { Need, Pools, Source }
import ./search { has_right_size, usable_wilds }
import ./seating { Seating }
import ./shortlist { values_for_split }
import ./supply
import ./twins { twins_of }

pub data Form {
  plan: Size,
  // What it scores if it gets each pool's best items. That's above 0, or it wouldn't be listed.
  score: Int,
  wild_count: Size = 0,
  slots: List<(Source, Size)> = [],    // How many items it takes from each source.
  stand_ins: List<(Need, Size)> = [],  // How many wilds it has for each need.
}

// Returns how many items the form takes from each pool, in the pools' order.
pub fn Form.demands(self) -> List<(Size, Size)> {
  var counts = Map<Size, Size>()
  for (source, count) in @slots { counts.get_or_insert(source.pool, 0) += count }

  counts.map((pool, count) => (pool, count)).sorted()
}

type Survey {
  number: Size,
  choices: Choices,
  seating: Seating,
  max_wilds: Size,
  values: List<List<Size>>,  // For each variable that needs deciding, the ones to try.
  // For a group, and the decided values in one of its places.
  needs: Map<(Size, List<Size>), Need> = Map(),
  // The best form that's been found for each list of demands.
  forms: Map<List<(Size, Size)>, Form> = Map(),
}

pub fn forms_of(plans: [Plan], bag: Bag, edit pools: Pools) -> List<Form> {
  var forms = List<Form>(), seating = Seating(bag.items.size)
  for number, plan in plans {
    if not could_score(plan) or not has_right_size(plan, bag.items.size) { continue }

    var survey = Survey(number, plan, bag, seating)
    if survey.seating.fill(survey.choices, survey.max_wilds) { _ = survey.visit(edit pools) }
    forms += survey.forms.values()
    seating = take survey.seating
  }

  forms
}

fn Survey.new(number: Size, plan: Plan, bag: Bag, take seating: Seating) -> Survey {
  seating.reset(plan.places.size)
  choices = Choices(plan, bag)
  max_wilds = usable_wilds(plan, bag)
  values = List.filled_by(plan.variables.size, variable => {
    if plan.needs_deciding(variable) { values_for_split(variable, choices, max_wilds) } else { [] }
  })

  Survey { number, choices, seating, max_wilds, values }
}

fn could_score(plan: Plan) -> Bool {
  most = plan.pattern.points + plan.places.size * max(plan.table?.highest else 0, 0)
  most > 0 and plan.places.size > 0 and plan.pattern.max_uses != 0
}

// Tries every way to decide the rest of the variables, and returns whether any of them fits the
// bag.
// allow(may-not-terminate): each level decides one more of the pattern's variables
fn Survey.visit(edit self, edit pools: Pools) -> Bool {
  variable = @next_variable() else {
    @add_forms(edit pools)
    return true
  }

  twins = twins_of(@choices, variable)
  domain = @choices.domains[variable]
  var has_fitted = false, is_promising = false
  for value in copy @values[variable] {
    if value > domain.high { continue }

    // Twins could swap their values, so this one may as well have the highest.
    for twin in twins { @choices.set_domain(twin, Domain { ..domain, high: value }) }

    undo = @choices.decide(variable, value)
    is_seated = @seating.fill(@choices, @max_wilds)
    if is_seated and @visit(edit pools) { has_fitted = true }
    @choices.undo(undo)

    // Counting the supply is slow, so it's only done if the first likely value has failed.
    if is_seated and not is_promising {
      is_promising = has_fitted or not supply.falls_short(@choices, @max_wilds)
      if not is_promising { break }
    }
  }

  for twin in twins { @choices.set_domain(twin, domain) }

  has_fitted
}

fn Survey.next_variable(self) -> Size? {
  for variable, domain in @choices.domains {
    if not domain.is_decided and @choices.plan.needs_deciding(variable) { return variable }
  }

  none
}

// Adds a form for each way to share the places between ordinary items and wilds.
fn Survey.add_forms(edit self, edit pools: Pools) {
  plan = @choices.plan
  var needs = Map<Need, Size>()
  for place in 0..plan.places.size { needs.get_or_insert(@need_of(place, edit pools), 0) += 1 }

  var forms: List<Form> = [Form { plan: @number, score: plan.pattern.points }]
  var reserved = needs.map((need, count) => fewest_wilds(need, count, pools)).sum()
  for need, count in needs {
    fewest = fewest_wilds(need, count, pools)
    reserved -= fewest
    var longer = List<Form>()
    for form in forms {
      spare = @max_wilds - reserved - form.wild_count
      for wilds in fewest..=min(min(count, spare), pools.size_of(need.wild)) {
        var next = Form { ..form, wild_count: form.wild_count + wilds }
        next.add_slot(need.ordinary, count - wilds)
        next.add_slot(need.wild, wilds)
        if wilds > 0 { next.stand_ins.push((need, wilds)) }
        longer.push(next)
      }
    }

    forms = longer
  }

  for form in take forms {
    demands = form.demands()
    if form.score > (@forms.get(demands)?.score else 0) { @forms[demands] = form }
  }
}

fn fewest_wilds(need: Need, count: Size, pools: Pools) -> Size {
  max(count - pools.size_of(need.ordinary), 0)
}

fn Form.add_slot(edit self, source: Source?, count: Size) {
  if count > 0 and source is some(it) {
    @slots.push((it, count))
    @score += count * it.points
  }
}

fn Survey.need_of(edit self, number: Size, edit pools: Pools) -> Need {
  plan = @choices.plan
  place = plan.places[number]
  var decided = List<Size>()
  for cell in plan.cells[place.start..place.end] {
    domain = @choices.domains[cell.variable]
    if domain.is_decided { decided.push(cell.value_at(domain.low)) }
  }

  @needs.get_or_insert_by((place.group, decided), () => pools.need(@choices, number, decided))
}
