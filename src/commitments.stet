// What the planner has promised, whatever is canceled.
import ./units { Seconds }

pub type Rule = keep(service: Size) | gap(kind: Text, longest: Seconds) | balance(kind: Text)

// `title` is the first two words of the statement.
pub data Commitment { line_number: Int, title: Text, rule: Rule }
