import rings { Address }
import ./helpers { access, machine_for, reason_of, refusal_of, run, stacks }

// a0 points at `mine`, which is segment 5 and has 20 bytes. The kernel's secret comes right after.
fn with_data(body: Str) -> Text {
  """
    addr a0, mine
    {body}
    halt r0
    variables mine ring 3
      words 0x0807060504030201, -1
      bytes "tail"
    variables secret ring 0
      words 42
    """
}

fn result_of(body: Str) -> Int? {
  if run(with_data(body)) is :halted(number) { number } else { none }
}

test result_of {
  "load8 r0, [a0 + 1]"                      => 0x02
  "load16 r0, [a0 + 2]"                     => 0x0403
  "load32 r0, [a0 + 8]"                     => 0xffff_ffff
  "load64 r0, [a0 + 8]"                     => -1
  "mov r1, 20\nload8 r0, [a0 + r1 - 1]"     => 0x6c
  "lea a1, [a0 + 99]\nload8 r0, [a1 - 97]"  => 0x03
  "store8 zero, [a0 + 1]\nload64 r0, [a0]"  => 0x0807060504030001
  "store16 zero, [a0 + 2]\nload64 r0, [a0]" => 0x0807060500000201
  "store32 zero, [a0]\nload64 r0, [a0]"     => 0x0807060500000000
  "store64 zero, [a0]\nload64 r0, [a0]"     => 0
  "trust r0, a0"                            => 3
}

test "the host can read what a program wrote" {
  var machine = machine_for(with_data("mov r1, 0x73\nstore8 r1, [a0 + 16]"))
  expect machine.run(9) == :halted(0)
  expect machine.bytes(5) is some(bytes) and bytes[16..] == "sail"
  expect machine.bytes(7) is none
}

test "every byte of an access has to be inside the limit" {
  expect reason_of(with_data("load8 r0, [a0 + 20]"))
    == :refused(:past_limit, access(:read, 5, 20, 1, 3))
  expect reason_of(with_data("store64 r0, [a0 + 16]"))
    == :refused(:past_limit, access(:write, 5, 16, 8, 3))
  expect refusal_of(with_data("load8 r0, [a0 - 1]")) == :past_limit
  expect refusal_of(with_data("mov r1, 1\nshl r1, r1, {each(32, 63)}\nload8 r0, [a0 + r1]"))
    == :past_limit
}

test "an access is aligned to its size" {
  expect refusal_of(with_data(each("load16 r0, [a0 + 1]", "storea a0, [a0 + 4]"))) == :misaligned
}

test "each ring has exactly the rights that a segment gives it" {
  (running, owner, readers) = (each(0..4), each(0..4), each(0..4))
  for kind in ["code", "constants", "variables"] {
    for is_write in [false, true] {
      var machine = rings.Machine(rings.assemble("""
        {kind} target ring {owner} readers {readers}
          words 7
        {stacks}
        start main
        code main ring {running}
          addr a0, target
          {if is_write { "store64" } else { "load64" }} r0, [a0]
          halt zero
        """))

      outcome = machine.run(9)
      if is_write and kind != "variables" {
        expect outcome is :faulted(fault) and fault.reason is :refused(:read_only, _)
      } else if running <= owner or (not is_write and running <= readers) {
        expect outcome == :halted(0)
      } else {
        expect outcome is :faulted(fault) and fault.reason is :refused(:too_little_trust, _)
      }
    }
  }
}

test "an address survives being stored and loaded" {
  var machine = machine_for(with_data("lea a1, [a0 + 17]\nstorea a1, [a0]\nloada a2, [a0]"))
  expect machine.run(9) == :halted(0)
  expect machine.address(2) == Address { segment: 5, offset: 17, trust: 3 }
}

test "an address can't be made from a number, copied as one or altered" {
  forgery = each(
    "",
    "storea a0, [a0 + 8]\nload64 r1, [a0 + 8]\nstore64 r1, [a0]",
    "storea a0, [a0]\nmov r1, 6\nstore8 r1, [a0 + 4]",
  )

  expect refusal_of(with_data("{forgery}\nloada a1, [a0]")) == :not_an_address
}

test "an address names a real segment, and its offset can't carry into another" {
  expect reason_of("bytes 0x3a, 0, 1, 1, 0, 0, 0, 0") == :no_such_segment(257)
  expect reason_of(with_data("lea a1, [a0 - 1]")) == :offset_out_of_range(-1)
  expect reason_of(with_data("mov r1, 1\nshl r1, r1, 32\nlea a1, [a0 + r1]"))
    == :offset_out_of_range(1 << 32)
}
