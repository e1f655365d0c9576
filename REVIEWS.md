# Reviews
Each review describes the commit that it names. Findings 1, 2, 3 and 7 have since been dealt with: each ring has its own `max_call_depth`, a gate has at most 255 parameters, and README.md gives the memory that calls take. The assembler also now refuses an instruction that follows part of a word in code. Findings 4, 5 and 6 are still open.

## 2027-01-08, of 5bb46c4
**No bug found.**

### What was tried
All of it ran through a host that imports the package, and isn't committed.
- 40,000 random programs in assembly, beside a new model written from PROCESSOR.md, with runs of mixed lengths, small call depths and the host's writes between runs. They made 24,000 gate calls and 10,000 failures. Every outcome, register, byte and message agreed.
- 20,000 damaged copies of the demo's source, and 20,000 helpers made of random bytes. None panicked.
- Odd text: CR LF, a byte order mark, non-ASCII, `;` and keywords inside quotes, keywords as labels, and numbers at each limit. Also the least and greatest offsets and argument lengths.
- A million instructions, gates, labels or data items, each in under a second. Writes took the same time in segments of 1 KB and 100 MB.
- README.md's examples, the demo, the benchmark and test/largest.stet.

### For the owner to decide
These follow the written rules, so they aren't counted as bugs, but each could hurt a user.

1. **A contained helper can make a correct kernel fault, and so end the run.** All rings then shared `max_call_depth`. Here a helper recurses without end, and calls the kernel at each level:
   ```text
   stack s0 ring 0 limit 256
   stack s2 ring 2 limit 256
   stack s3 ring 3 limit 256
   gate help() at helper callers 3 budget 1000000
   gate log() at kernel callers 2
   start app
   code app ring 3
     enter help
     halt r15
   code helper ring 2
   again: enter log
     call again
   code kernel ring 0
     call done
   done: ret
   ```
   The run ends with `fault at kernel+0 in ring 0: calls would nest deeper than the max_call_depth of 65536`. Without the kernel's `call`, the app outlives the helper and the result is 1. README.md says that a caller outlives a helper that crashes or hangs. Should an inner ring have some depth of its own?
2. **In the same way, an app can stop a kernel's routine halfway, and carry on.** A ring 0 gate with `budget 100` adds 10 to one balance, and then `call`s a routine that takes 10 from another. From 0 and 100, they become 10 and 90. If the app first nests 65,535 calls, they become 10 and 100, and it goes on with status 1.
3. **A budget doesn't bound the host's time.** A gate call is one step, however many parameters it has, and `max_bytes` doesn't count them. With a gate of 120,000 parameters and under 1 MB of segments, `run(100_000)` took 3.6 s, where ordinary steps would take 0.2 ms. That matters to a host that runs a stranger's source.
4. **A length that the host writes isn't checked again.** Just after an `enter` that passed an address at its segment's limit and a length of 0, the host wrote 255 over the length, and the receiver popped 255. Each access is still checked, but a kernel that relies on the gate would fault.

The owner has already settled these, and each behaved as NOTES.md or PROCESSOR.md says:
- A helper that was given `read 1` wrote another byte of its caller's segment.
- `reserve` uncovered an earlier call's argument on an inner stack.
- A helper in its caller's ring overwrote the caller's stack, and its failure didn't undo that.
- A kernel that halts or loops under a contained helper ends or holds up the run.
- Without `max_bytes`, 65,000 segments of 4 GiB ended the host, out of memory.

### What's called proved
The claims about ordinary instructions stop at `Core.run`. `Machine.run_core` calls that and has no claims, and `run_segment`'s claim compares it with itself, through `after_core`. In a scratch copy, it was made to clear r1 on a fault, and then to forge an address with ring 0's trust. `stet prove` passed both times, and the tests caught both. The committed code has neither slip.

## 2027-01-08, of df213a7
**No bug found.** This review looked where the one above didn't, and left out the check of what's called proved, as its issue asked.

### What was tried
The hosts were in a separate project that took the package with `stet add`, and aren't committed.
- **Raw instructions.** 367,844 words beside a new model of one step. They had every opcode byte, and for each real one, every mix of edge values in its fields and constant, used or not. Every outcome, register and byte agreed.
- **Lines that look nearly right.** 400,000 instructions with odd spacing, odd numbers and stray or missing tokens, beside a new encoder. None was given wrong bytes or wrongly refused. The only difference is harmless: `r08` is taken for `r8`.
- **Edited `Program`s.** No segments, no gates, blank code, a stack with contents, bad entries and lengths, and a `max_call_depth` of 0, 1 and 2^56. Each ran, faulted or was refused as it should.
- **Several machines.** Copies taken at each of 200 steps, including between a failure's two, and 16 machines from one program in concurrent tasks. None affected another.
- **A host's loop.** Writes of a machine's own bytes, overlapping either way, were right. A million rounds of write, step and read took about 30 ms, with a segment of 1 KB or 100 MB.
- **Speed and memory.** The benchmark, cut to 3 million steps a workload, runs exactly as many machine instructions as it did before writes were added (e1062be). 77 million failures took no more memory than 77. Lines of megabytes, a name of a million letters, and a million `zeros` lines between `bytes` lines each assembled in under half a second.
- **Other builds.** `stet release` passes. As Wasm and as JavaScript, 105 of the 106 tests pass. The other, at tests/gates.tests:58, runs out of memory there on a 2 GiB segment.

### For the owner to decide
These follow the written rules too, and go on from the list above.

5. **A helper's budget can stop a correct service in its ring halfway, though the service's own budget is ample.** Unlike 2, this needs no deep calls:
   ```text
   stack s1 ring 1 limit 64
   stack s2 ring 2 limit 64
   stack s3 ring 3 limit 64
   variables balances ring 2
     words 0, 100
   gate help() at helper callers 3 budget 5
   gate move() at service callers 2 budget 100
   start app
   code app ring 3
     enter help
     halt r15
   code helper ring 2
     enter move
     ret
   code service ring 2
     addr a0, balances
     mov r1, 10
     mov r2, 90
     store64 r1, [a0]
     store64 r2, [a0 + 8]
     ret
   ```
   The balances end as 10 and 100, the app goes on with status 3, and `move` shows no failure. With `service` in ring 1, they end as 10 and 90. Should README.md warn of this, since its users move code from ring to ring?
6. **A helper in an inner ring can spoil its caller's stack before it fails.** NOTES.md says so only of a helper in its caller's ring. But `a0` to `a7` start as copies of the app's `sp`, so a helper that forgets to set one writes there, with no fault. An app pushed 42 and called a contained helper in ring 2, which ran `store64 zero, [a0 - 8]` and then divided by zero. The app popped 0.
7. **`max_bytes` doesn't count the memory that calls take.** With `max_bytes: 8`, a contained gate that enters itself took the host to 36 MB at the default depth. With `max_call_depth` raised, 4 million steps took 2 GB. NOTES.md names this cost, but README.md's advice on `max_bytes` doesn't. It matters to a host that keeps many strangers' machines, or raises the depth.

The owner has already settled these, and each behaved as NOTES.md says:
- A kernel gate with a budget compared a guess with a secret's first byte, and cleared its register. The app still learned the answer, as its status was 3 for the right guess and 0 for a wrong one.
- A jump to code that follows `bytes 1` was a `bad_instruction`.
