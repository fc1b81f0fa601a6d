// Gives each place an item of its own, by bipartite matching. Taking the first item that fits isn't
// enough, since a later place may have needed it.

import ./choices { Choices }

pub type Seating {
  item_in: List<Size?>,   // For each place.
  place_of: List<Size?>,  // For each item.
}

pub fn Seating.new(place_count: Size, item_count: Size) -> Seating {
  Seating { item_in: List.filled(place_count, none), place_of: List.filled(item_count, none) }
}

// Returns the item in each place. It's only for use after `fill` has succeeded.
pub fn Seating.items(self) -> List<Size> {
  @item_in.map(item => item else panic("every place has been filled"))
}

// Fills every place, with as few wilds as possible. Returns false if that can't be done with at
// most `max_wilds`. Ordinary items that still fit stay where the last call left them, so there's
// little to do after one decision, and nothing to undo.
pub fn Seating.fill(edit self, choices: Choices, max_wilds: Size) -> Bool {
  bag = choices.bag
  for place in 0..@item_in.size {
    item = @item_in[place] else continue
    if bag.is_wild(item) or not choices.fits(place, item) {
      @item_in[place] = none
      @place_of[item] = none
    }
  }

  // Seating another item moves those that are seated, but never unseats one. So once as many
  // ordinary items as possible are in, the wilds can't displace them.
  @fill_from(bag.first_wild, max_wilds, choices) and @fill_from(bag.items.size, 0, choices)
}

// Fills places from the first `item_count` items, and returns false if more than `max_gaps` stay
// empty.
fn Seating.fill_from(edit self, item_count: Size, max_gaps: Size, choices: Choices) -> Bool {
  var gaps = 0
  for place in 0..@item_in.size {
    if @item_in[place] is none and not @seat(place, item_count, choices) {
      gaps += 1
      if gaps > max_gaps { return false }
    }
  }

  true
}

// Fills an empty place. It may take another place's item, if that place can take another's, and so
// on until one takes a free item. This looks for the shortest such chain.
fn Seating.seat(edit self, empty: Size, item_count: Size, choices: Choices) -> Bool {
  var asked_by: List<Size?> = List.filled(@item_in.size, none)
  var queue: List<Size> = [empty], next = 0
  while next < queue.size {
    place = queue[next]
    next += 1
    for item in reverse 0..item_count {
      holder = @place_of[item]
      if holder is some(other) and asked_by[other] is not none { continue }
      if not choices.fits(place, item) { continue }
      if holder is some(other) {
        asked_by[other] = place
        queue.push(other)
      } else {
        @pass_along(place, item, asked_by)
        return true
      }
    }
  }

  false
}

// Gives a free item to the last place of a chain, and each place's old item to the one before it.
fn Seating.pass_along(edit self, last: Size, free_item: Size, asked_by: [Size?]) {
  var place = last, item = free_item
  loop {
    @place_of[item] = place
    item = replace(edit @item_in[place], item) else return
    place = asked_by[place] else panic("a place only joins a chain when it's asked for its item")
  }
}
