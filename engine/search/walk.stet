// Goes through the ways to decide a plan's variables that a bag has items for. The search for the
// best pattern stops at the first, and a split's survey of forms takes them all.
//
// It tries values, and not items: first "three kings", and then "three queens". After each decision
// the seating says whether there are still items for every place. So the work grows with the
// number of values, and not with the number of ways to pick items from the bag.

import ../input/bag { Bag }
import ../input/plan { Plan }
import ./choices { Choices, Domain }
import ./seating { Seating }
import ./supply
import ./twins { twins_of }

pub data Walk { choices: Choices, seating: Seating, max_wilds: Size }

// Tells a walk what to try, and hears what it finds.
pub trait Guide {
  // Returns a variable that still has to be decided, or none if there are no more.
  next_variable(self, walk: Walk) -> Size?

  // Returns the highest value up to `high` that's worth trying.
  next_value(edit self, variable: Size, high: Int, walk: Walk) -> Size?

  // Hears that every variable is decided, and every place has an item.
  arrive(edit self, walk: Walk)

  // Hears that none of the variable's values could be seated.
  note_dead_end(edit self, variable: Size)
  has_enough(self) -> Bool
}

pub fn has_right_size(plan: Plan, bag_size: Size) -> Bool {
  needed = plan.places.size
  if plan.pattern.allows_leftovers { bag_size >= needed } else { bag_size == needed }
}

// It takes a seating, since making one for each plan would be slow in a large bag.
pub fn Walk.new(plan: Plan, bag: Bag, take seating: Seating) -> Walk {
  seating.reset(plan.places.size)
  Walk { choices: Choices(plan, bag), seating, max_wilds: usable_wilds(plan, bag) }
}

fn usable_wilds(plan: Plan, bag: Bag) -> Size {
  if plan.pattern.max_wilds is some(limit) {
    min(limit, bag.wild_count())
  } else {
    bag.wild_count()
  }
}

// Returns whether there was any way to decide the rest of the variables. It leaves the choices as
// they were.
pub fn Walk.explore<G: Guide>(edit self, edit guide: G) -> Bool {
  @seating.fill(@choices, @max_wilds) and @decide_the_rest(edit guide)
}

// Does the same, once every place has been seated.
// allow(may-not-terminate): each level decides one more of the pattern's variables
fn Walk.decide_the_rest<G: Guide>(edit self, edit guide: G) -> Bool {
  variable = guide.next_variable(self) else {
    guide.arrive(self)
    return true
  }

  twins = twins_of(@choices, variable)
  domain = @choices.domains[variable]
  var high: Int = domain.high, has_seated = false, has_arrived = false
  while not guide.has_enough() and guide.next_value(variable, high, self) is some(value) {
    // Twins could swap their values, so this one may as well have the highest.
    for twin in twins { @choices.set_domain(twin, Domain { ..domain, high: value }) }

    undo = @choices.decide(variable, value)
    is_seated = @seating.fill(@choices, @max_wilds)
    if is_seated and @decide_the_rest(edit guide) { has_arrived = true }
    @choices.undo(undo)
    high = value - 1

    if is_seated and not has_seated {
      has_seated = true

      // Counting the supply is slow, so it's only done once the first likely value has failed.
      if not has_arrived and supply.falls_short(@choices, @max_wilds) { break }
    }
  }

  for twin in twins { @choices.set_domain(twin, domain) }
  if not has_seated { guide.note_dead_end(variable) }

  has_arrived
}
