// Why the input can't be used, in words for the person who has to mend it.
pub data Refusal { reason: Text }

pub fn refuse(reason: Str) -> never { fail Refusal { reason } }

pub fn refuse_line(line: Int, reason: Str) -> never { refuse("line {line}: {reason}") }
