// Every error that a client can get. It's sent as "ERR", its code and its explanation.
import ./protocol { max_line_size }

pub table Rejection | code: Str    | explanation: Text {
  // The request was at fault, and changed nothing.
  unknown           | "unknown"    | "there is no such command"
  arguments         | "arguments"  | "wrong number of arguments"
  too_long          | "too_long"   | "a line has at most {max_line_size} bytes"
  bad_name          | "bad_name"   | "a name is 1 to 64 letters, digits, hyphens, underscores and dots"
  parameters        | "parameters" | "give 1 to 16 different parameters with rising whole numbers, as in p=2,3,5..7"
  too_large         | "too_large"  | "a family has at most 100000 cases"
  exists            | "exists"     | "a family already has that name"
  strategies        | "strategies" | "give 1 to 16 different strategies, as in groebner,resultant"
  budget            | "budget"     | "give the first and largest budgets, from 1 to 1000000000, as in 1..3600s 512..8192MB"
  memory            | "budget"     | "give one amount of memory, from 1 to 1000000000, as in memory=12000MB"
  missing           | "missing"    | "there is no such family, case or attempt"
  outcome           | "outcome"    | "an outcome is success, failure, out_of_time, out_of_memory or crashed"
  not_a_verdict     | "outcome"    | "only a success or a failure can be withdrawn"
  unreported        | "missing"    | "that attempt hasn't reported that verdict"
  rule              | "rule"       | "the rule is monotone or independent"
  denied            | "denied"     | "the first line has to be AUTH and a valid token"

  // The server couldn't take it. After "down", it may have been saved all the same.
  full              | "full"       | "the server has no room for this"
  busy              | "busy"       | "the server is overloaded, so try again later"
  down              | "down"       | "the request may not have been saved, so send it again later"
  no_memory         | "down"       | "the server's memory is full, so send it again once there's more"
}

// What the client is sent, with its end of line.
pub fn Rejection.line(self) -> Text { "ERR {@code} {@explanation}\n" }
