// Helpers for the tests that use playing cards.

import best_pattern { Attribute, Item, Key, Match, Member, Pattern, Rules }

pub const ranks = Attribute {
  name: "rank",
  values: ["2", "3", "4", "5", "6", "7", "8", "9", "T", "J", "Q", "K", "A"],
}

pub const suits = Attribute { name: "suit", values: ["c", "d", "h", "s"] }

// Reads cards such as "Kh 2c". A card without a suit, such as "K", lacks that attribute. "*" is
// a joker, "*dh" is one that has to be a diamond or a heart, and "?K" is a king of any suit.
pub fn hand(cards: Str) -> List<Item> { cards.words().map(card) }

fn card(name: Str) -> Item {
  if name == "*" { return :wild([]) }
  if name.strip_prefix("*") is some(rest) {
    return :wild([("suit", rest.char_list().map(c => "{c}"))])
  }

  if name.strip_prefix("?") is some(rank) { return :wild([("rank", [rank])]) }
  if name.size == 1 { return :ordinary([("rank", name)]) }
  :ordinary([("rank", name[..1]), ("suit", name[1..])])
}

// Returns what one pattern makes of the cards, as in "Kh Kc | 2d", or else "none". A wild is shown
// with what it stood for, as in "*=Kh".
pub fn bind(pattern: Pattern, cards: Str) -> Text {
  found = Rules([ranks, suits], [pattern]).best(hand(cards)) else return "none"
  show(found, cards)
}

pub fn show(found: Match, cards: Str) -> Text {
  names = cards.words().list()
  found.groups
    .map(group => group.map(member => show_member(member, names[member.item])).join(" "))
    .join(" | ")
}

fn show_member(member: Member, name: Str) -> Text {
  pairs = member.stood_for else return name
  "{name}={pairs.map(((_, value)) => value).join("")}"
}

pub fn key_of(patterns: [Pattern], cards: Str) -> Key {
  Rules([ranks, suits], patterns).best(hand(cards))?.key else panic("{cards} has no pattern")
}
