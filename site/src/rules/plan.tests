import json

test "paint builds up to three points in a zone" {
  var plan = Plan(10)
  for _ in 0..3 { expect plan.paint(5, :press) == :painted }
  expect plan.paint(5, :press) == :zone_is_full
  expect plan.points(5, :press) == 3 and plan.points(5, :screen) == 0 and plan.left() == 7
}

test "a spent budget refuses new paint, but lets a zone change its tactic" {
  var plan = Plan(1)
  expect plan.paint(5, :press) == :painted
  expect plan.paint(6, :press) == :budget_is_spent
  expect plan.paint(5, :screen) == :painted
  expect plan.points(5, :screen) == 1 and plan.spent() == 1
}

test "erasing gives back one point at a time, and keeps the tactic" {
  var plan = Plan(2)
  for _ in 0..2 { _ = plan.paint(5, :screen) }
  plan.erase(5)
  expect plan.points(5, :screen) == 1
  for _ in 0..2 { plan.erase(5) }
  expect plan == Plan(2)
}

test "a saved plan that was edited to be over its budget isn't read" {
  var plan = Plan(2)
  for _ in 0..2 { _ = plan.paint(5, :press) }
  saved = json.encode(plan)
  expect json.try_decode<Plan>(saved) == plan
  expect json.try_decode<Plan>(saved.replace(`"budget":2`, `"budget":1`)) is none
  expect json.try_decode<Plan>(`{"budget":2,"efforts":[]}`) is none
}

test "nor is one with points or a budget that couldn't have been painted" {
  var plan = Plan(9)
  _ = plan.paint(5, :press)
  saved = json.encode(plan)
  expect json.try_decode<Plan>(saved.replace(`"points":1`, `"points":3`)) is not none
  for points in ["4", "0", "-1", "1.5"] {
    expect json.try_decode<Plan>(saved.replace(`"points":1`, "\"points\":{points}")) is none
  }

  for budget in ["121", "8.5"] {
    expect json.try_decode<Plan>(saved.replace(`"budget":9`, "\"budget\":{budget}")) is none
  }
}
