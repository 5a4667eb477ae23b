// The rules that a council sets for itself.
import json { Json }

pub table Gender | label: Str | singular: Str           | plural: Str {
  woman          | "Woman"    | "woman"                 | "women"
  man            | "Man"      | "man"                   | "men"
  diverse        | "Diverse"  | "gender-diverse member" | "gender-diverse members"
}

// Who gets a seat when its own list has nobody left to call.
pub type Exhaustion = next_quotient | listed_order | leave_empty

pub data Rules {
  minority: Gender = :woman,
  // A council with no gender minimum has 0 here.
  minimum: Size = 0,
  // Whether the minimum may take a seat from a list that has nobody of the minority to call.
  minimum_crosses_lists: Bool = true,
  exhaustion: Exhaustion = :next_quotient,
}

pub Rules is Json
