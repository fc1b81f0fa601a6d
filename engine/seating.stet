// Gives each place an item of its own, by bipartite matching. Taking the first item that fits isn't
// enough, since a later place may have needed it.

import ./catalog { Profile }
import ./choices { Choices }
import ./plan { Plan }

pub type Seating {
  item_in: List<Size?>,   // For each place.
  place_of: List<Size?>,  // For each item.
}

pub fn Seating.new(place_count: Size, item_count: Size) -> Seating {
  Seating { item_in: List.filled(place_count, none), place_of: List.filled(item_count, none) }
}

// Returns the item in each place. It's only for use after `fill` has succeeded.
pub fn Seating.items(self) -> List<Size> {
  @item_in.map(item => item else panic("every place has been filled"))
}

// Fills every place, or returns false if that can't be done. Items that still fit stay where the
// last call left them, so there's little to do after one decision, and nothing to undo.
pub fn Seating.fill(edit self, plan: Plan, bag: [Profile], choices: Choices) -> Bool {
  for place in 0..@item_in.size {
    if @item_in[place] is some(item) and not choices.fits(plan, place, bag[item]) {
      @item_in[place] = none
      @place_of[item] = none
    }
  }

  for place in 0..@item_in.size {
    if @item_in[place] is none and not @seat(place, plan, bag, choices) { return false }
  }

  true
}

// Fills an empty place. It may take another place's item, if that place can take another's, and so
// on until one takes a free item. This looks for the shortest such chain.
fn Seating.seat(edit self, empty: Size, plan: Plan, bag: [Profile], choices: Choices) -> Bool {
  var asked_by: List<Size?> = List.filled(@item_in.size, none)
  var queue: List<Size> = [empty], next = 0
  while next < queue.size {
    place = queue[next]
    next += 1
    for item in reverse 0..bag.size {
      holder = @place_of[item]
      if holder is some(other) and asked_by[other] is not none { continue }
      if not choices.fits(plan, place, bag[item]) { continue }
      if holder is some(other) {
        asked_by[other] = place
        queue.push(other)
      } else {
        @pass_along(place, item, asked_by)
        return true
      }
    }
  }

  false
}

// Gives a free item to the last place of a chain, and each place's old item to the one before it.
fn Seating.pass_along(edit self, last: Size, free_item: Size, asked_by: [Size?]) {
  var place = last, item = free_item
  loop {
    @place_of[item] = place
    item = replace(edit @item_in[place], item) else return
    place = asked_by[place] else panic("a place only joins a chain when it's asked for its item")
  }
}
