// Attempts to break the three rules in SPEC.md.
import rings { Machine, Reason }
import ./helpers { access, program_for, reason_of, run }

// Segments 5 to 8. The kernel trusts whatever it's given.
const system = """
  variables mine ring 3
    zeros 16
  variables secret ring 0
    words 42, 0
  variables notes ring 2
    words 7
  code kernel ring 0
  peek:
    popa a0
  peek_register:
    load64 r0, [a0]
    ret
  peek_indirect:
    popa a0
    loada a0, [a0]
    jump peek_register
  lend:
    addr a0, secret
    ret
  lend_in_memory:
    addr a0, secret
    storea a0, [a1]
    ret
  gate peek(word: read 8) at kernel.peek callers 3
  gate peek_register() at kernel.peek_register callers 3
  gate peek_indirect(word: read 8) at kernel.peek_indirect callers 3
  gate lend() at kernel.lend callers 3
  gate lend_in_memory() at kernel.lend_in_memory callers 3
  gate fill(buffer: write size, size) at kernel.lend callers 3
  gate helpers_only() at kernel.lend callers 2
  """

// Any more segments are numbered from 9, and gates from 7.
fn attack(body: Str, more: Str = "") -> Reason? { reason_of("{body}\nhalt r0\n{system}\n{more}") }

const secret_as_app = access(:read, 6, 0, 8, 3)

test "a jump or a call can't reach the next code segment" {
  opcode = each(0x20, 0x50)
  expect run("bytes {opcode}, 0, 0, 0, 8, 0, 0, 0\ncode kernel ring 0\nhalt r0") is :faulted(fault)
    and fault.reason == :past_end_of_code
    and fault.ring == 3
}

test "an inner ring can't be lured into calling outward" {
  expect attack(
    "enter lure",
    """
      gate lure() at helper callers 3
      gate back() at app callers 3
      code helper ring 2
        enter back
      """,
  ) == :outward_call(8)
}

test "an app can't write an inner stack" {
  expect attack("addr a0, stack0\nstore8 r0, [a0]")
    == :refused(:too_little_trust, access(:write, 0, 0, 1, 3))
}

test "the kernel reads an app's memory for it, but not its own" {
  expect attack("addr a0, mine\npusha a0\nenter peek") is none
  expect attack("addr a0, secret\npusha a0\nenter peek")
    == :argument_refused(0, :too_little_trust, secret_as_app)
}

test "an address that goes through a helper keeps the first caller's rights" {
  helper = """
    gate forward() at helper callers 3
    gate use_own() at helper.own callers 3
    code helper ring 2
      addr a1, notes
      storea a0, [a1]
      loada a0, [a1]
      jump ask
    own:
      addr a0, notes
    ask:
      pusha a0
      enter peek
      ret
    """

  expect attack("enter use_own", helper) is none
  expect attack("addr a0, notes\nenter forward", helper)
    == :argument_refused(0, :too_little_trust, access(:read, 7, 0, 8, 3))
}

test "an address that the gate never sees gains nothing either" {
  smuggle =
    each("enter peek_register", "addr a1, mine\nstorea a0, [a1]\npusha a1\nenter peek_indirect")
  expect attack("addr a0, secret\n{smuggle}") == :refused(:too_little_trust, secret_as_app)
}

test "a kernel's address that comes out in a register can't be handed back" {
  expect attack("enter lend\n{each("load64 r0, [a0]", "enter peek_register")}")
    == :refused(:too_little_trust, secret_as_app)
}

// In these the app never loads the address, so its tag still says ring 0.
test "a kernel's address that's left in an app's memory can't be handed back" {
  leave_on_stack = "push zero\nlea a1, [sp]\nenter lend_in_memory"
  expect attack("{leave_on_stack}\nenter peek")
    == :argument_refused(0, :too_little_trust, secret_as_app)
  expect attack("{leave_on_stack}\npusha sp\nenter peek_indirect")
    == :refused(:too_little_trust, secret_as_app)
}

test "a copied argument has the caller's trust, even if it passed its check with more" {
  expect run("""
      push zero
      lea a1, [sp]
      enter plant
      enter inspect
      halt r0
    gate plant() at kernel callers 3
    gate inspect(word: read 8) at kernel.inspect callers 3
    code kernel ring 0 readers 3
      addr a0, kernel
      storea a0, [a1]
      ret
    inspect:
      popa a0
      trust r0, a0
      ret
    """)
    == :halted(3)
}

// Returns why the program's gate call was refused, provided that it left the whole machine as it
// was. The kernel's stack has room for just one word.
fn clean_refusal(body: Str, max_call_depth: Size) -> Reason? {
  var program = program_for("addr a0, mine\nmov r1, 16\n{body}\nhalt r0\n{system}")
  program.segments[0].limit = 8
  program.max_call_depth = max_call_depth
  var machine = Machine(program)
  loop {
    before = copy machine
    match machine.run(1) {
      :out_of_steps => {}
      :halted(_) => return none
      :faulted(fault) => return if machine == before and fault.ring == 3 {
        fault.reason
      } else {
        none
      }
    }
  }
}

test "a refused gate call changes nothing, whichever check it fails" {
  fill = "pusha a0\npush r1\nenter fill"
  cases: List<(Text, Reason)> = [
    ("bytes 0x52, 0, 0, 0, 7, 0, 0, 0", :no_such_gate(7)),
    ("enter helpers_only", :gate_forbidden(6)),
    ("push r1\nenter fill", :missing_arguments),
    ("push r1\npush r1\nenter fill", :expected_address(0)),
    ("pusha a0\npusha a0\nenter fill", :expected_number(1)),
    ("mov r1, 17\n{fill}", :argument_refused(0, :past_limit, access(:write, 5, 0, 17, 3))),
    ("mov r1, -1\n{fill}", :argument_refused(0, :past_limit, access(:write, 5, 0, -1, 3))),
    ("addr a0, app\n{fill}", :argument_refused(0, :read_only, access(:write, 4, 0, 16, 3))),
    (
      "addr a0, secret\nmov r1, 0\n{fill}",
      :argument_refused(0, :too_little_trust, access(:write, 6, 0, 0, 3)),
    ),
    (fill, :stack_overflow(0)),
  ]

  for (body, reason) in cases { expect clean_refusal(body, 1) == reason }
  expect clean_refusal("pusha a0\nenter peek", 0) == :calls_too_deep
}
