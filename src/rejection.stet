// Why a request was rejected. The client gets "ERR", its code and its explanation.
pub table Rejection | explanation: Str {
  unknown           | "there is no such command"
  arguments         | "wrong number of arguments"
  bad_name          | "a name is 1 to 64 letters, digits, hyphens, underscores and dots"
  parameters        | "give 1 to 16 different parameters with rising whole numbers, as in p=2,3,5..7"
  too_large         | "a family has at most 100000 cases"
  exists            | "a family already has that name"
  strategies        | "give 1 to 16 different strategies, as in groebner,resultant"
  budget            | "give the first and largest budgets, from 1 to 1000000000, as in 1..3600s 512..8192MB"
  memory            | "give one amount of memory, from 1 to 1000000000, as in memory=12000MB"
  missing           | "there is no such family, case or attempt"
  outcome           | "an outcome is success, failure, out_of_time, out_of_memory or crashed"
  not_a_verdict     | "only a success or a failure can be withdrawn"
  unreported        | "that attempt hasn't reported that verdict"
  rule              | "the rule is monotone or independent"
  denied            | "the first line has to be AUTH and a valid token"
  full              | "the server has no room for this"
}

pub fn Rejection.code(self) -> Str {
  match self {
    :memory => "budget"
    :not_a_verdict => "outcome"
    :unreported => "missing"
    else => @name
  }
}
