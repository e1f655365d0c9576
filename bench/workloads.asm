; Each app is a workload. Most never halt, so that they can be run for a set number of steps.

stack stack0 ring 0 limit 4096
stack stack3 ring 3 limit 4096

code arithmetic ring 3
again:
  mul r1, r1, 1103515245
  add r1, r1, 12345
  shr r2, r1, 33
  xor r3, r3, r2
  add r4, r4, 1
  bne r4, zero, again

variables table ring 3
  zeros 0x4000000

code memory ring 3
  addr a0, table
again:
  load64 r2, [a0 + r1]
  load8 r3, [a0 + r1 + 9]
  store64 r1, [a0 + r1]
  store8 r2, [a0 + r1 + 9]
  add r1, r1, 16
  and r1, r1, 0x3ffffff
  jump again

code recursion ring 3
  mov r1, 80
fibonacci:
  mov r2, 2
  blt r1, r2, small
  push r1
  sub r1, r1, 1
  call fibonacci
  pop r1
  sub r1, r1, 2
  call fibonacci
  ret
small:
  add r0, r0, r1
  ret

gate first_byte(text: read size, size) at kernel callers 3

code kernel ring 0
  loada a1, [sp + 8]
  load8 r0, [a1]
  ret

; Seven steps make one trip to ring 0 and back.
code gates ring 3
  addr a0, table
  mov r1, 100
again:
  pusha a0
  push r1
  enter first_byte
  jump again

gate contained_first_byte(text: read size, size) at kernel callers 3 budget 10

; The same trip, as a contained call.
code contained ring 3
  addr a0, table
  mov r1, 100
again:
  pusha a0
  push r1
  enter contained_first_byte
  jump again

start arithmetic
