; An app, a screen reader and a kernel. The reader has to see the screen, which apps can't, and it
; has no business with the kernel's keys.

stack stack0 ring 0 limit 256
stack stack1 ring 1 limit 256
stack stack2 ring 2 limit 256
stack stack3 ring 3 limit 256

constants message ring 3
  bytes "Saved. "

constants apology ring 3
  bytes "Sorry."

variables screen ring 0 readers 2
  bytes "Inbox: 3 new"

constants keys ring 0
  bytes "hunter2"

; The host reads this afterward, to see what was said.
variables speaker ring 0
used:
  words 0
text:
  zeros 64

gate speak(text: read size, size) at kernel.speak callers 2

code kernel ring 0
speak:
  pop r1
  popa a0                 ; The gate has checked that whoever made this address may read r1 bytes.
  addr a1, speaker.used
  addr a2, speaker.text
  load64 r2, [a1]
  mov r0, 0
next_byte:
  beq r0, r1, done
  load8 r3, [a0 + r0]
  store8 r3, [a2 + r2]
  add r0, r0, 1
  add r2, r2, 1
  jump next_byte
done:
  store64 r2, [a1]
  mov r3, 0               ; Registers go back as they are, and this one has a byte of the text.
  ret

gate announce(text: read size, size) at reader.announce callers 3
gate read_screen() at reader.read_screen callers 3
gate go_rogue() at reader.go_rogue callers 3

; These have budgets, so their callers outlive the reader's bugs.
gate read_too_far() at reader.read_too_far callers 3 budget 1000
gate await_change() at reader.await_change callers 3 budget 1000

code reader ring 2
announce:                 ; Its own arguments are already on its stack.
  enter speak
  ret
read_screen:
  addr a0, screen
  mov r1, 12
  jump say
go_rogue:
  addr a0, keys
  mov r1, 7
say:
  pusha a0
  push r1
  enter speak
  ret
read_too_far:             ; Looks for the end of a line, but the screen has none.
  addr a0, screen
  mov r2, 10
next_letter:
  load8 r1, [a0]
  lea a0, [a0 + 1]
  bne r1, r2, next_letter
  ret
await_change:             ; Waits for the screen to change, which it never does.
  addr a0, screen
  load8 r1, [a0]
look_again:
  load8 r2, [a0]
  beq r1, r2, look_again
  ret

code honest_app ring 3
  addr a0, message
  mov r1, 7
  pusha a0
  push r1
  enter announce
  enter read_screen
  halt zero

; Asks the reader to use its own rights on the app's behalf.
code sly_app ring 3
  addr a0, screen
  mov r1, 12
  pusha a0
  push r1
  enter announce
  halt zero

code rogue_reader ring 3
  enter go_rogue
  halt zero

; Each of these finds that its call failed, and has the same reader say something else.
code crashed_reader ring 3
  addr a0, apology
  mov r1, 6
  enter read_too_far
  beq r15, zero, done
  pusha a0                ; A failed call leaves a0 and r1 as they were.
  push r1
  enter announce
done:
  halt zero

code hung_reader ring 3
  addr a0, apology
  mov r1, 6
  enter await_change
  beq r15, zero, done
  pusha a0
  push r1
  enter announce
done:
  halt zero

start honest_app
