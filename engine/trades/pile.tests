type Height = u8 where it < 4

type Step = push(Height, Height) | use(u8) | search(Height, Height, u8)

test "a pile finds what trying each item in turn does" (steps: List<Step>) {
  var pile = Pile(), items = List<Profile>(), is_used = List<Bool>()
  for step in steps {
    match step {
      :push(a, b) => {
        item = Profile(is_wild: false, lists: [[a], [b]])
        pile.push(Spare { position: items.size, item: items.size }, item, [a, b])
        items.push(item)
        is_used.push(false)
      }
      :use(at) => if not items.is_empty() { is_used[at % items.size] = true }
      :search(a, b, shortfall) => {
        limit = Size(items.size - shortfall % (items.size + 1))
        found = pile.earliest(limit, is_used, item => is_within(item, a, b))?.item
        expect found == List
          .filled_by(limit, at => Size(at))
          .first_where(at => not is_used[at] and is_within(items[at], a, b))
        if found is some(at) { is_used[at] = true }
      }
    }
  }
}

fn is_within(item: Profile, a: Height, b: Height) -> Bool {
  item.values(0).listed[0] <= a and item.values(1).listed[0] <= b
}
