// What a group of lists gives to an item that's in all of them, and whether that's enough.

import ./clues { Weight }

pub data Support { weight: Weight = 0, required_lists: Size = 0 }

pub fn Support.add(edit self, other: Support) {
  @weight += other.weight
  @required_lists += other.required_lists
}

pub fn Support.remove(edit self, other: Support) {
  @weight -= other.weight
  @required_lists -= other.required_lists
}

// What an item needs in order to qualify.
pub data Goal { threshold: Int, required_lists: Size }

pub fn Support.meets(self, goal: Goal) -> Bool {
  @weight >= goal.threshold and @required_lists == goal.required_lists
}
