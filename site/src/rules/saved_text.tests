// Saved plans as text, sound or damaged, for the tests of reading them.
import json
import ./fixtures { plan_from }
import ./pitch { Zone }
import ./plan { Plan, Tactic }
import ./playbook { Entry }

// The last three leave the whole text something other than JSON.
pub type Harm =
  | over_budget
  | budget_too_large
  | too_many_points
  | unknown_tactic
  | extra_zone
  | no_name
  | not_a_plan
  | garbled_start
  | garbled_middle
  | garbled_end

pub data Sample { dabs: List<(Zone, Tactic)>, spare: plan.Budget, harm: Harm? }

// Each has some paint, so that a budget can be too small for it.
pub fn Sample.entry(self, name: Str) -> Entry {
  var made = plan_from([(0, :press)] + @dabs)
  _ = made.set_budget(min(made.spent() + @spare, plan.max_budget))
  Entry { name, plan: made }
}

pub fn Sample.text(self, name: Str) -> Text {
  made = @entry(name).plan
  sound = entry_text(name, made)
  budget = "\"budget\":{made.budget}"
  match @harm else return sound {
    :over_budget => sound.replace(budget, "\"budget\":{made.spent() - 1}")
    :budget_too_large => sound.replace(budget, `"budget":121`)
    :too_many_points => sound.replace(`"points":`, `"points":1`)
    :unknown_tactic => sound.replace(`"tactic":"`, `"tactic":"no_`)
    :extra_zone => sound.replace(`"efforts":[`, `"efforts":[null,`)
    :no_name => sound.replace(`{"name":`, `{"mane":`)
    :not_a_plan => `{"name":7,"plan":null}`
    :garbled_start => sound.replace(`{"name":`, "#")
    :garbled_middle => sound.replace(`"efforts":[`, `"eff`)
    :garbled_end => sound.first_bytes(sound.size - 4)
  }
}

pub fn entry_text(name: Str, made: Plan) -> Text { json.fill(`{"name":?,"plan":?}`, name, made) }

pub fn playbook_text(entries: [Text], open_at: Int) -> Text {
  "\{\"entries\":[{entries.join(",")}],\"open_at\":{open_at}\}"
}
