// Lists the forms that a pattern's matches could take in a bag, such as "a run of 7♥, 8♥ and a
// wild". A form says how many items it takes from each pool, and not which. So "any three products"
// is one form, however many products there are.

import ../input/bag { Bag }
import ../input/plan { Plan }
import ../search/choices { Choices }
import ../search/seating { Seating }
import ../search/walk { Guide, Walk, has_right_size }
import ./pools { Need, Pools, Source }
import ./wanted_values { wanted_values }

// A mix is a way to share a pattern's places between ordinary items and wilds. For each way to
// decide its values, every mix gets a form, unless there are more than this. Then one form leaves
// the choice open.
pub data MaxMixes {
  without_values: Size = 200,  // For a pattern that has no values to decide.
  // Open forms that only differ in their values are slower to choose among than their mixes are.
  with_values: Size = 2_000,
}

pub data Form {
  plan: Size,
  // What it scores if its slots get each pool's best items, before any openings are filled.
  score: Int,
  wild_count: Size = 0,
  slots: List<(Source, Size)> = [],    // How many items it takes from each source.
  stand_ins: List<(Need, Size)> = [],  // How many wilds it has for each need.
  openings: List<Opening> = [],
  spare_wilds: Size = 0,  // How many wilds its openings may take between them.
}

// Some places that may each take an ordinary item or a wild.
pub data Opening { count: Size, ordinary: Source, wild: Source }

// Returns how many items the form takes from each pool, in the pools' order.
pub fn Form.demands(self) -> List<(Size, Size)> {
  var counts = Map<Size, Size>()
  for (source, count) in @slots { counts.get_or_insert(source.pool, 0) += count }

  counts.map((pool, count) => (pool, count)).sorted()
}

// Guides a walk through every way to decide one plan's variables, and collects their forms.
type Survey {
  number: Size,
  max_mixes: MaxMixes,
  pools: Pools,
  // For each variable that needs deciding, the ones to try, in descending order.
  values: List<List<Size>>,
  // For a group, and the decided values in one of its places.
  needs: Map<(Size, List<Size>), Need> = Map(),
  // The best form that's been found for each list of demands.
  forms: Map<List<(Size, Size)>, Form> = Map(),
  open_forms: Set<Form> = Set(),
}

// Returns the forms, and the pools that they take from.
pub fn forms_of(plans: [Plan], bag: Bag, max_mixes: MaxMixes = MaxMixes {}) -> (List<Form>, Pools) {
  var forms = List<Form>(), pools = Pools(), seating = Seating(bag.items.size)
  for number, plan in plans {
    if not could_score(plan) or not has_right_size(plan, bag.items.size) { continue }

    var walk = Walk(plan, bag, seating)
    var survey = Survey(number, walk, pools, max_mixes)
    _ = walk.explore(edit survey)
    forms += survey.forms.values() + survey.open_forms.keys()
    seating = take walk.seating
    pools = take survey.pools
  }

  (forms, pools)
}

fn Survey.new(number: Size, walk: Walk, take pools: Pools, max_mixes: MaxMixes) -> Survey {
  plan = walk.choices.plan
  values = List.filled_by(plan.variables.size, variable => {
    if plan.needs_deciding(variable) {
      wanted_values(variable, walk.choices, walk.max_wilds)
    } else {
      []
    }
  })

  Survey { number, max_mixes, pools, values }
}

fn could_score(plan: Plan) -> Bool {
  most = plan.pattern.points + plan.places.size * max(plan.table?.highest else 0, 0)
  most > 0 and plan.places.size > 0 and plan.pattern.max_uses != 0
}

Survey is Guide {
  fn next_variable(self, walk: Walk) -> Size? {
    for variable, domain in walk.choices.domains {
      if not domain.is_decided and walk.choices.plan.needs_deciding(variable) { return variable }
    }

    none
  }

  fn next_value(edit self, variable: Size, high: Int, _walk: Walk) -> Size? {
    values = @values[variable]
    values.get(values.partition_point(value => value > high))
  }

  fn arrive(edit self, walk: Walk) { @add_forms(walk) }

  // Every way is wanted, and their order decides among splits that tie, so it's never changed.
  fn note_dead_end(edit self, _variable: Size) {}

  fn has_enough(self) -> Bool { false }
}

fn Survey.add_forms(edit self, walk: Walk) {
  var needs = Map<Need, Size>()
  for place in 0..walk.choices.plan.places.size {
    needs.get_or_insert(@need_of(place, walk.choices), 0) += 1
  }

  mixes = @mixes(needs, walk) else {
    @open_forms.add(@open_form(needs, walk))
    return
  }

  for form in take mixes {
    demands = form.demands()
    if form.score > (@forms.get(demands)?.score else 0) { @forms[demands] = form }
  }
}

// Returns a form for each mix, or none if there are too many.
fn Survey.mixes(self, needs: Map<Need, Size>, walk: Walk) -> List<Form>? {
  has_values = walk.choices.domains.any(domain => domain.is_decided)
  limit = if has_values { @max_mixes.with_values } else { @max_mixes.without_values }
  var forms: List<Form> = [Form { plan: @number, score: walk.choices.plan.pattern.points }]
  var reserved = needs.map((need, count) => fewest_wilds(need, count, @pools)).sum()
  for need, count in needs {
    fewest = fewest_wilds(need, count, @pools)
    reserved -= fewest
    var longer = List<Form>()
    for form in forms {
      spare = walk.max_wilds - reserved - form.wild_count
      for wilds in fewest..=min(min(count, spare), @pools.size_of(need.wild)) {
        if longer.size == limit { return none }
        longer.push(form.with_places(need, count - wilds, wilds))
      }
    }

    forms = longer
  }

  forms
}

// Its slots only have the ordinary items and the wilds that every mix would take.
fn Survey.open_form(self, needs: Map<Need, Size>, walk: Walk) -> Form {
  spare_wilds = walk.max_wilds - needs.map((need, count) => fewest_wilds(need, count, @pools)).sum()
  var form = Form { plan: @number, score: walk.choices.plan.pattern.points, spare_wilds }
  for need, count in needs {
    fewest = fewest_wilds(need, count, @pools)
    most = min(min(count, fewest + spare_wilds), @pools.size_of(need.wild))
    form = form.with_places(need, count - most, fewest)
    if most > fewest and need.ordinary is some(ordinary) and need.wild is some(wild) {
      form.openings.push(Opening { count: most - fewest, ordinary, wild })
    }
  }

  form
}

fn fewest_wilds(need: Need, count: Size, pools: Pools) -> Size {
  max(count - pools.size_of(need.ordinary), 0)
}

fn Form.with_places(take self, need: Need, ordinary: Size, wilds: Size) -> Form {
  @add_slot(need.ordinary, ordinary)
  @add_slot(need.wild, wilds)
  @wild_count += wilds
  if wilds > 0 { @stand_ins.push((need, wilds)) }
  self
}

fn Form.add_slot(edit self, source: Source?, count: Size) {
  if count > 0 and source is some(it) {
    @slots.push((it, count))
    @score += count * it.points
  }
}

fn Survey.need_of(edit self, number: Size, choices: Choices) -> Need {
  plan = choices.plan
  place = plan.places[number]
  var decided = List<Size>()
  for cell in plan.cells[place.start..place.end] {
    domain = choices.domains[cell.variable]
    if domain.is_decided { decided.push(cell.value_at(domain.low)) }
  }

  @needs.get_or_insert_by((place.group, decided), () => @pools.need(choices, number, decided))
}
