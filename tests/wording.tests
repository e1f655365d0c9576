// What a host is told of each fault, and of a program that no machine can be made from.
import rings { Fault, Location, Machine, Reason, Segment }
import ./helpers { access, program_for }

fn described(reason: Reason) -> Text {
  program = program_for("ret\ngate print() at app callers 3")
  fault = Fault { reason, ring: 3, location: Location { segment: 4, offset: 16 } }
  fault.describe(program).trim_prefix("fault at app+16 in ring 3: ")
}

test described {
  :bad_instruction         => "these bytes aren't an instruction"
  :past_end_of_code        => "this is past the end of the code"
  :divide_by_zero          => "division by zero"
  :no_such_segment(9)      => "there's no segment 9"
  :offset_out_of_range(-1) => "an address can't have the offset -1"
  :stack_overflow(1)       => "the stack of ring 1 has too little room"
  :stack_underflow         => "the stack has too few words"
  :calls_too_deep          => "calls would nest deeper than the max_call_depth of 65536"
  :nothing_to_return_to    => "there's no call to return from"
  :no_such_gate(1)         => "there's no gate 1"
  :gate_forbidden(0)       => "gate print is closed to this ring"
  :outward_call(0)         => "gate print leads to a less trusted ring"
  :missing_arguments       => "the stack has fewer words than the gate takes"
  :expected_number(2)      => "argument 2 has to be a number"
  :expected_address(2)     => "argument 2 has to be an address"
}

test "a refused access says what was tried, where, and why it failed" {
  expect described(:refused(:read_only, access(:write, 4, 0, 1, 3)))
    == "can't write 1 byte at offset 0 of app, as the segment is read-only"
  expect described(:refused(:misaligned, access(:read, 3, 1, 2, 3)))
    == "can't read 2 bytes at offset 1 of stack3, as the offset isn't a multiple of the size"
  expect described(:refused(:not_an_address, access(:read, 3, 0, 8, 3)))
    == "can't read 8 bytes at offset 0 of stack3, as the word there isn't an address"
  expect described(:argument_refused(5, :past_limit, access(:read, 3, 60, 8, 3)))
    == "argument 5: can't read 8 bytes at offset 60 of stack3, as that's outside the segment"
}

test "a fault can be described by a program that lacks what it names" {
  expect described(:gate_forbidden(7)) == "gate #7 is closed to this ring"
  expect described(:refused(:past_limit, access(:read, 9, 0, 1, 3))).contains(" of #9, ")
}

fn objection_to(source: Str) -> Text {
  _ = Machine(rings.assemble("start app\ncode app ring 3\n{source}")) catch error {
    return "{error}"
  }

  "none"
}

const runnable = "ret\nstack main ring 3 limit 8"

test objection_to {
  runnable                                 => "none"
  "ret"                                    => "ring 3 has code but no stack"
  "ret\nbytes 1"                           => "the limit of app isn't a multiple of 8"
  "stack main ring 3 limit 8"              => "the program doesn't start at an instruction"
  "{runnable}\nstack spare ring 3 limit 8" => "ring 3 has more than one stack"
  "{runnable}\ngate g() at main callers 3" => "the entry of gate g isn't an instruction"
  "{runnable}\ngate g(a: read a) at app callers 3" => "gate g takes a length from something other than a number parameter"
}

test "a program that the host has edited is refused for the first thing that's wrong with it" {
  var program = program_for("""
      addr a0, mine
      pusha a0
      enter look
      load8 r0, [a0 + 1]
      halt r0
    variables mine ring 3
      bytes 1, 2
    gate look(byte: read 1) at kernel callers 3
    code kernel ring 0
      popa a1
      mov r1, 9
      store8 r1, [a1 + 1]
      ret
    """)

  program.segments[5].limit = 1
  expect Machine(program) fails error and "{error}" == "the contents of mine go past its limit"
  program.segments.grow_to(65_537, Segment { name: "", kind: :variables, ring: 3, limit: 0 })
  expect Machine(program) fails error and "{error}" == "a program can have at most 65536 segments"
}
