// Adds a family, or gives one a new plan.
part of state

const max_families = 10_000
const max_total_cases = 1_000_000

pub fn State.add_family(edit self, name: Name, family: Family) {
  // With no strategy, a new case would be at the head of the queue with nothing to try.
  require not family.plan.strategies.is_empty()

  claim if succeeds and (old self).is_valid() { @is_valid() }
  claim @knows_same_as(old self)
  claim @keeps_cases(old self)

  if @families.has(name) { fail Rejection.exists }
  size = family.grid.size()
  if @families.size() >= max_families or @cases.size() + size > max_total_cases {
    fail Rejection.full
  }

  @families.insert(name, family)
  for position in 0..size {
    case = Case(family.grid.point_at(position), family.grid.depth_at(position))
    @cases.insert((name, position), case)
  }
}

// Each case carries on from the budgets that it has already run out of.
pub fn State.set_plan(edit self, name: Name, plan: Plan) {
  claim if succeeds and (old self).is_valid() { @is_valid() }
  claim @knows_same_as(old self)
  claim @keeps_cases(old self)

  // The plan is stored, and reaches each of the family's cases and no others.
  claim succeeds == (old @families).has(name)
  claim if succeeds {
    @families.row(name)?.plan == plan and every key: CaseKey {
      if key.0 == name {
        has_followed(@cases.row(key), (old @cases).row(key), plan)
      } else {
        identical(@cases.row(key), (old @cases).row(key))
      }
    }
  }

  if not @families.update(name, family => { family.plan = plan }) { fail Rejection.missing }
  keys = @cases_of(name).keys()
  for done, key in keys {
    invariant every other: CaseKey {
      if keys[..done].has(other) {
        has_followed(@cases.row(other), (old @cases).row(other), plan)
      } else {
        identical(@cases.row(other), (old @cases).row(other))
      }
    }

    @follow_plan(key, plan)
  }
}

fn State.follow_plan(edit self, key: CaseKey, plan: Plan) {
  claim @cases.differs_only_at(old @cases, key)
  claim has_followed(@cases.row(key), (old @cases).row(key), plan)

  @update_case(key, case => case.follow(plan))
}
