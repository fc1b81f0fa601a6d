// A slow and obvious version, which tries every item in every place, and every meaning of a wild.
// It calls none of the package's code.

import best_pattern { Attribute, Group, Item, Key, Match, Member, Pattern }

// An item as it's used: its value of each attribute that it has, or that it's standing in for.
pub type Face = Map<Text, Text>

// How good a binding is. The greater is better.
pub data Worth { key: Key, minus_wilds: Int }

Worth is Ordered

pub data Model { attributes: List<Attribute> }

// A binding that's being built.
data Attempt { groups: List<List<Face>>, used: List<Int> = [], wild_count: Int = 0 }

// Returns the best pattern's name and worth. The first listed wins a tie.
pub fn Model.best(self, patterns: [Pattern], bag: [Item]) -> (Text, Worth)? {
  var best: (Text, Worth)? = none
  for pattern in patterns {
    worth = @best_from(pattern, bag, Attempt { groups: List.filled(pattern.groups.size, []) })
      else continue
    if best is some(ahead) and ahead.1 >= worth { continue }
    best = (pattern.name, worth)
  }

  best
}

fn Model.best_from(self, pattern: Pattern, bag: [Item], attempt: Attempt) -> Worth? {
  for number, group in pattern.groups {
    if attempt.groups[number].size == group.size {
      if not @is_group(group, attempt.groups[number]) { return none }
      continue
    }

    var worths = List<Worth>()
    for position, item in bag {
      is_wild = item is :wild(_)
      if attempt.used.has(position) or (is_wild and not group.allows_wilds) { continue }
      for face in @faces(item) {
        var longer = copy attempt
        longer.groups[number].push(face)
        longer.used.push(position)
        if is_wild { longer.wild_count += 1 }
        if @best_from(pattern, bag, longer) is some(worth) { worths.push(worth) }
      }
    }

    return worths.max()
  }

  @worth(pattern, attempt.groups, attempt.wild_count, bag.size - attempt.used.size)
}

// Returns everything that an item can be used as.
pub fn Model.faces(self, item: Item) -> List<Face> {
  match item {
    :ordinary(pairs) => [Map.of_pairs(pairs)]
    :wild(limits) => {
      var faces: List<Face> = [Map()]
      for attribute in @attributes {
        values = Map.of_pairs(limits).get(attribute.name) else attribute.values
        faces = faces.flat_map(face => values.map(value => with_value(face, attribute.name, value)))
      }

      faces
    }
  }
}

fn with_value(take face: Face, attribute: Str, value: Str) -> Face {
  face[attribute] = value
  face
}

// Returns none unless the groups form the pattern.
pub fn Model.worth(
  self,
  pattern: Pattern,
  groups: [List<Face>],
  wild_count: Int,
  leftover_count: Int,
) -> Worth? {
  if groups.size != pattern.groups.size { return none }
  if pattern.max_wilds is some(limit) and wild_count > limit { return none }
  if leftover_count > 0 and not pattern.allows_leftovers { return none }

  for link in pattern.shared {
    values = try @numbers(link.groups.flat_map(group => groups[group]), link.attribute)
    if Set.of(values).size > 1 { return none }
  }

  for link in pattern.distinct {
    var seen = Set<Size>()
    for group in link.groups {
      values = try @numbers(groups[group], link.attribute)
      if values.any(value => seen.has(value)) { return none }
      seen.extend(values)
    }
  }

  var tie_breaks = List<Size>()
  for number, group in pattern.groups {
    if not @is_group(group, groups[number]) { return none }
    for name in group.ranked_by { tie_breaks += try @numbers(groups[number], name) }
  }

  Worth { key: Key { rank: pattern.rank, tie_breaks }, minus_wilds: -wild_count }
}

pub fn Model.is_group(self, group: Group, faces: [Face]) -> Bool {
  faces.size == group.size
    and group.same.all(name => @numbers(faces, name) is some(values) and Set.of(values).size == 1)
    and group.different.all(
      name => @numbers(faces, name) is some(values) and Set.of(values).size == faces.size
    )
    and group.only.all(
      ((name, listed)) => faces.all(face => face.get(name) is some(value) and listed.has(value))
    )
    and (group.run.map(name => @is_run(faces, name)) else true)
}

// A run is a stretch of the attribute's values, read backward.
fn Model.is_run(self, faces: [Face], name: Str) -> Bool {
  values = @numbers(faces, name) else return false
  attribute = @attribute(name)
  all = List.filled_by(attribute.values.size, number => Size(number))
  line = match attribute.ends {
    :stop => copy all
    :highest_may_start => all.last_items(1) + all
    :wrap => all + all
  }

  for start in 0..=line.size - values.size {
    if line[start..start + values.size].reversed() == values {
      return Set.of(values).size == values.size
    }
  }

  false
}

// Returns how high each face's value is, or none if one of them lacks the attribute.
pub fn Model.numbers(self, faces: [Face], name: Str) -> List<Size>? {
  var numbers = List<Size>()
  for face in faces {
    numbers.push(try @attribute(name).values.find(try face.get(name)))
  }

  numbers
}

fn Model.attribute(self, name: Str) -> read Attribute {
  @attributes.first_where(attribute => attribute.name == name) else panic("no attribute {name}")
}

// Returns what each group's members were used as.
pub fn faces_in(found: Match, bag: [Item]) -> List<List<Face>> {
  found.groups.map(group => group.map(member => face_of(member, bag)))
}

pub fn face_of(member: Member, bag: [Item]) -> Face {
  match bag[member.item] {
    :ordinary(pairs) => Map.of_pairs(pairs)
    :wild(_) => Map.of_pairs(member.stood_for else panic("a wild wasn't reported"))
  }
}
