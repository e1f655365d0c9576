import rings { Access, Machine, Mode, Outcome, Reason, Refusal, Ring }

pub const stacks = """
  stack stack0 ring 0 limit 64
  stack stack1 ring 1 limit 64
  stack stack2 ring 2 limit 64
  stack stack3 ring 3 limit 64
  """

// Makes a program that starts at `body`, in ring 3. Each ring's stack is the segment with its own
// number, the body is segment 4, and any segments that the body declares follow it.
pub fn with_stacks(body: Str) -> Text { "{stacks}\nstart app\ncode app ring 3\n{body}" }

pub fn machine_for(body: Str) -> Machine { Machine(rings.assemble(with_stacks(body))) }

pub fn run(body: Str) -> Outcome {
  var machine = machine_for(body)
  machine.run(10_000)
}

pub fn reason_of(body: Str) -> Reason? {
  if run(body) is :faulted(fault) { fault.reason } else { none }
}

pub fn refusal_of(body: Str) -> Refusal? {
  if reason_of(body) is some(:refused(refusal, _)) { refusal } else { none }
}

pub fn access(mode: Mode, segment: u16, offset: Int, size: Int, trust: Ring) -> Access {
  Access { mode, segment, offset, size, trust }
}
