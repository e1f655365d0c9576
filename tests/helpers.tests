// What the tests share: making a program from a few lines, running it, and reading the machine.
import rings {
  Access, Address, Failures, Location, Machine, Mode, Outcome, Program, Reason, Refusal, Ring,
}

pub const stacks = """
  stack stack0 ring 0 limit 64
  stack stack1 ring 1 limit 64
  stack stack2 ring 2 limit 64
  stack stack3 ring 3 limit 64
  """

// Makes a program that starts at `body`, in ring 3. Each ring's stack is the segment with its own
// number, the body is segment 4, and any segments that the body declares follow it.
pub fn program_for(body: Str) -> Program {
  rings.assemble("{stacks}\nstart app\ncode app ring 3\n{body}")
}

pub fn machine_for(body: Str) -> Machine { Machine(program_for(body)) }

pub fn run(body: Str) -> Outcome { run_program(program_for(body)).outcome }

pub fn reason_of(body: Str) -> Reason? { run_program(program_for(body)).reason() }

pub fn refusal_of(body: Str) -> Refusal? {
  if reason_of(body) is some(:refused(refusal, _)) { refusal } else { none }
}

pub fn access(mode: Mode, segment: u16, offset: Int, size: Int, trust: Ring) -> Access {
  Access { mode, segment, offset, size, trust }
}

// All that a host can see of a machine.
pub data View {
  ring: Ring,
  location: Location,
  numbers: List<Int>,
  addresses: List<Address>,
  // These have an item for each segment, and for each gate.
  bytes: List<List<u8>>,
  failures: List<Failures>,
}

pub fn view_of(machine: Machine, program: Program) -> View {
  View {
    ring: machine.ring(),
    location: machine.location(),
    numbers: List.filled_by(17, i => machine.number(u8(i))),
    addresses: List.filled_by(9, i => machine.address(u8(i))),
    bytes: List.filled_by(program.segments.size, i => {
      copy (machine.bytes(i) else panic("the segment exists"))
    }),
    failures: List.filled_by(program.gates.size, i => {
      machine.failures(i) else panic("the gate exists")
    }),
  }
}

// A program, its machine after one run, and how that ended.
pub data Ran { program: Program, machine: Machine, outcome: Outcome }

pub fn run_program(program: Program, steps: Size = 10_000) -> Ran {
  var machine = Machine(program)
  outcome = machine.run(steps)
  Ran { program, machine, outcome }
}

pub fn Ran.view(self) -> View { view_of(@machine, @program) }

pub fn Ran.reason(self) -> Reason? {
  if @outcome is :faulted(fault) { fault.reason } else { none }
}

// The outcome in words, such as "halted(0)" or a fault's description.
pub fn Ran.ending(self) -> Text {
  if @outcome is :faulted(fault) { fault.describe(@program) } else { "{@outcome}" }
}

// The words of every `variables` segment, in order.
pub fn Ran.words(self) -> List<u64> {
  var words = List<u64>()
  for number, segment in @program.segments {
    if segment.kind is :variables and @machine.bytes(number) is some(bytes) {
      words.append(bytes.chunks(8).map(word => word.load_le64(0)))
    }
  }

  words
}

// A line for each gate that has failures, with their count and the latest.
pub fn Ran.failures(self) -> List<Text> {
  var lines = List<Text>()
  for Failures { count, latest } in @view().failures {
    expect (count == 0) == (latest is none)
    if latest is some(failure) { lines.push("{count} {failure.describe(@program)}") }
  }

  lines
}

// All three of those, for a test to compare at once.
pub data Report { ending: Text, words: List<u64> = [], failures: List<Text> = [] }

// The run is long enough to use up the default `max_call_depth`.
pub fn report_on(program: Program) -> Report {
  ran = run_program(program, 1_000_000)
  Report { ending: ran.ending(), words: ran.words(), failures: ran.failures() }
}
