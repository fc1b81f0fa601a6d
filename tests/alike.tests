import best_pattern { Group, alike }
import ./cards { bind }
import ./shorthand { pattern_of }

test "alike items share a value, whichever that is" {
  three = pattern_of([alike(3, "rank")])
  expect bind(three, "4c Kd 4h Ks 4s") == "4s 4h 4c"
  expect bind(three, "4c Kd 4h Ks 5s") == "none"
}

test "an earlier group gives way if a later one needs its items" {
  expect bind(pattern_of([alike(2, "rank"), alike(3, "rank")]), "Kc Kd Kh 2c 2d")
    == "2d 2c | Kh Kd Kc"
}

test "a group can be alike in two attributes, and limited as well" {
  twins = Group { size: 2, same: ["rank", "suit"] }
  expect bind(pattern_of([twins]), "Kc Kd Qd 3h 3h") == "3h 3h"
  expect bind(pattern_of([Group { ..twins, only: [("suit", ["c", "s"])] }]), "Kh Kh 3c 3c")
    == "3c 3c"
}

test "items that both lack an attribute aren't alike in it" {
  expect bind(pattern_of([alike(2, "suit")]), "K Q") == "none"
  expect bind(pattern_of([alike(2, "rank")]), "K Kh") == "Kh K"
}
