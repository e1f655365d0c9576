import rings { Machine, Outcome, Reason }

// Makes a program that starts at `body`, in ring 3. Each ring's stack is the segment with its own
// number, the body is segment 4, and any segments that the body declares follow it.
pub fn with_stacks(body: Str) -> Text {
  """
    stack stack0 ring 0 limit 64
    stack stack1 ring 1 limit 64
    stack stack2 ring 2 limit 64
    stack stack3 ring 3 limit 64
    start app
    code app ring 3
    {body}
    """
}

pub fn machine_for(body: Str) -> Machine { Machine(rings.assemble(with_stacks(body))) }

pub fn run(body: Str) -> Outcome {
  var machine = machine_for(body)
  machine.run(10_000)
}

pub fn reason_of(body: Str) -> Reason? {
  if run(body) is :faulted(fault) { fault.reason } else { none }
}
