fn with_reader_in(ring: Ring, app: Str) -> Text { try_out(rings.assemble(source), ring, app) }

test "the reader works in any ring but the apps' own" {
  expect with_reader_in(each(0, 1, 2), "honest_app") == `says "Saved. Inbox: 3 new"`
  expect with_reader_in(3, "honest_app")
    == "fault at reader+0 in ring 3: gate speak is closed to this ring"
}

test "an app can't borrow the reader's rights" {
  expect with_reader_in(each(0, 1, 2, 3), "sly_app")
    == "fault at sly_app+32 in ring 3: argument 0: can't read 12 bytes at offset 0 of screen, "
      + "as the address has only the rights of ring 3"
}

test "a rogue reader gets the keys only in ring 0" {
  expect with_reader_in(0, "rogue_reader") == `says "hunter2"`
  expect with_reader_in(each(1, 2), "rogue_reader")
    .contains("can't read 7 bytes at offset 0 of keys")
}

test "an app outlives a reader that crashes" {
  expect with_reader_in(2, "crashed_reader")
    == `says "Sorry." after a call through read_too_far failed: fault at reader+104 in ring 2: `
      + "can't read 1 byte at offset 12 of screen, as that's outside the segment"
}

test "an app outlives a reader that hangs" {
  expect with_reader_in(2, "hung_reader")
    == `says "Sorry." after a call through await_change failed: `
      + "out of steps at reader+152 in ring 2"
}

test "an app isn't left with the last letter on the screen" {
  var machine = Machine(rings.assemble(source))
  expect machine.run(10_000) == :halted(0)
  expect machine.number(3) != 'w'
}

fn registers_after_reading(screen: [u8], reader_ring: Ring) -> (List<Int>, List<rings.Address>) {
  var program = rings.assemble(source)
  program.segments[segment_named(program, "reader")].ring = reader_ring
  program.segments[segment_named(program, "screen")].contents = screen

  var machine = Machine(program)
  expect machine.run(10_000) == :halted(0)
  (List.filled_by(16, i => machine.number(u8(i))), List.filled_by(8, i => machine.address(u8(i))))
}

test "an app's registers are the same whatever is on the screen" (screen: [u8; 12]) {
  ring: Ring = each(0, 1, 2)
  expect registers_after_reading(screen, ring) == registers_after_reading([], ring)
}
