// Gives each place an item of its own, by bipartite matching. Taking the first item that fits isn't
// enough, since a later place may have needed it.

import ./choices { Choices }

pub type Seating {
  item_in: List<Size?>,   // For each place.
  place_of: List<Size?>,  // For each item.

  // The places that the search for a chain has reached, and for each place, the one that asked for
  // its item.
  reached: List<Size> = [],
  asked_by: List<Size?>,
}
  // A seated item knows its place, so it can't be in two.
  claim every place, seated in @item_in {
    if seated is some(item) { item < @place_of.size and @place_of[item] == place }
  }

pub fn Seating.new(item_count: Size) -> Seating {
  Seating { item_in: [], place_of: List.filled(item_count, none), asked_by: [] }
}

// Starts again with empty places. This takes no longer for a large bag than for a small one.
pub fn Seating.reset(edit self, place_count: Size) {
  for place in 0..@item_in.size { @unseat(place) }
  @forget_chains()
  @item_in.grow_to(place_count, none)
  @item_in.truncate(place_count)
  @asked_by.grow_to(place_count, none)
}

// Returns the item in each place. It's only for use after `fill` has succeeded.
pub fn Seating.items(self) -> List<Size> {
  claim result.all_distinct(item => item)

  @item_in.map(item => item else panic("every place has been filled"))
}

// Fills every place, with as few wilds as possible. Returns false if that can't be done with at
// most `max_wilds`. Ordinary items that still fit stay where the last call left them, so there's
// little to do after one decision, and nothing to undo.
pub fn Seating.fill(edit self, choices: Choices, max_wilds: Size) -> Bool {
  for place in 0..@item_in.size {
    item = @item_in[place] else continue
    if choices.bag.is_wild(item) or not choices.fits(place, item) { @unseat(place) }
  }

  // Seating another item moves those that are seated, but never unseats one. So once as many
  // ordinary items as possible are in, the wilds can't displace them.
  @fill_from(:ordinary_items, max_wilds, choices) and @fill_from(:all_items, 0, choices)
}

type Source = ordinary_items | all_items

// Fills the places that it can, and returns false if more than `max_gaps` stay empty.
fn Seating.fill_from(edit self, source: Source, max_gaps: Size, choices: Choices) -> Bool {
  @forget_chains()
  var gaps = 0
  for place in 0..@item_in.size {
    if @item_in[place] is not none { continue }

    // The places that a failed search reached lead to no free item, so the next one skips them.
    if @seat(place, source, choices) { @forget_chains() } else { gaps += 1 }
    if gaps > max_gaps { return false }
  }

  true
}

// Fills an empty place. It may take another place's item, if that place can take another's, and so
// on until one takes a free item. This looks for the shortest such chain.
fn Seating.seat(edit self, empty: Size, source: Source, choices: Choices) -> Bool {
  bag = choices.bag
  var next = @reached.size
  @reached.push(empty)
  while next < @reached.size {
    place = @reached[next]
    next += 1
    if choices.candidates(place) is some(holders) {
      for holder in reverse holders {
        if @ask(place, holder.item, choices) { return true }
      }
    } else {
      for item in reverse 0..bag.first_wild {
        if @ask(place, item, choices) { return true }
      }
    }

    if source is :all_items {
      for item in reverse bag.first_wild..bag.items.size {
        if @ask(place, item, choices) { return true }
      }
    }
  }

  false
}

// Has a place ask for an item. Returns true if the item fits and is free, which completes a chain.
fn Seating.ask(edit self, place: Size, item: Size, choices: Choices) -> Bool {
  other = @place_of[item] else {
    if not choices.fits(place, item) { return false }
    @pass_along(place, item)
    return true
  }

  if @asked_by[other] is none and choices.fits(place, item) {
    @asked_by[other] = place
    @reached.push(other)
  }

  false
}

// Gives a free item to the last place of a chain, and each place's old item to the one before it.
fn Seating.pass_along(edit self, last: Size, free_item: Size) {
  proved require @place_of.get(free_item) is some(holder) and holder is none

  var place = last, item = free_item
  loop {
    invariant every at, seated in @item_in {
      if seated is some(other) {
        other != item and other < @place_of.size and @place_of[other] == at
      }
    }

    @place_of[item] = place
    item = replace(edit @item_in[place], item) else return
    place = @asked_by[place] else panic("a place only joins a chain when it's asked for its item")
  }
}

fn Seating.unseat(edit self, place: Size) {
  if @item_in[place].take() is some(item) { @place_of[item] = none }
}

fn Seating.forget_chains(edit self) {
  while @reached.pop() is some(place) { @asked_by[place] = none }
}
