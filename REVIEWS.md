# Reviews

## 2027-01-08: an independent review
It found no wrong answer, panic or hang.

### What was tried
- A caller that added the package, against a separate model with its own XXH64: 1,207 series of six
  updates, with 0 to 70,000 machines, tied and extreme weights, odd names, and connections of 0 to
  300 bytes that were repeated, closed twice or left out. Every slot, route, report and count agreed.
- The largest table, of 2^31 - 1 slots, which took 6 minutes and 10 GB. Two million machines took 1 s.
  `max_machines` itself is too many to try.
- A million pins whose hashes were made to collide, which took under twice the usual time.
- A million consecutive addresses and ports, which ten machines shared to within 0.7%.
- The README's example, its benchmarks and its three panics, which are as it says.
- Six planted slips. Two passed `stet prove` and `stet test`: a lower `max_machines`, and the wrong
  name in `DuplicateName`. A claim and a test now catch those.

### For the owner to decide
None of these was changed by the review. The owner has since settled the first two: a
`LearningBalancer` needs no list, and connections needn't survive a restart.

1. **Should the package track connections itself?** Drain a machine, and leave one of its
   connections out of `open`. The connection moves, `stranded` is empty, and `pinned_to` says that
   the machine is safe to unplug. The same goes for one that opens after the caller has made its list.
   Recording each connection in `route` would prevent that, but the side table wouldn't be small.
2. **Should pins survive a restart?** A new `Balancer` with the same machines sends each pinned
   connection to another machine, and so does a second one beside the first. A caller can't list
   the pins or load them, which two more calls would allow.
3. **Should a program that says `must not panic` be able to use this?** Today its release is
   rejected with "`new` may panic", though the package is proved not to. Some ten functions have
   a `proved require` that reaches ordinary code, such as `is_prime`, `group_of` or `owner`, and Stet
   doesn't let an importer assume that such code returns. Trusting the package doesn't help. A spec
   function in place of `is_prime` is enough to build a `SlotTable`. A `Balancer` looks to need about
   ten more helpers written twice, as code and as spec, and its proofs mended.
4. **Is it all right that some names move many slots?** Add "zero" to "pi0" and "web02", all of one
   weight, and 36,551 slots move where 21,845 would do. With "web01", 21,855 move. The two names have
   the same stride, as one pair in 65,536 does. A `Balancer` only pins more connections, but with a
   bare `SlotTable` more of them break. A cure would change every table, against rule 8 in NOTES.md.
5. **Should the hash take a secret seed?** With ten machines, a client can work out which tenth of
   its ports go to one of them, and overload it. Balancers would have to share the seed.
6. **Should each machine with a weight get a slot?** With weights of 1 and 200,000, the first gets
   none, and no warning. That's within one of its share, as the spec asks.

## 2027-01-08: a review of the learning balancer and its idle limit
It found no bug. `Balancer` and `SlotTable` were read, but not tried again by themselves.

### What was tried
- A caller that added the package, judged by a separate referee over 10,000 runs of 400 calls. They
  had overlapping and refused changes, up to 500 machines, odd names, connections of 0 to 300 bytes,
  tied and earlier times, and times and limits up to 2^64 - 1. Every answer kept the rules.
- 40 million first packets through 34 changes, beside one lasting connection. It never moved, the
  room came back, and the slowest packet took 4 ms. In a flood of 4.8 million, one took 76 ms.
- 3,000 changes under a limit that never runs out, of which the last was as fast as the first.
- Four tasks that shared a balancer, and changed its machines and limit. No connection moved.
- The README's three examples, which print what it says, and its learning day, which took 30 s here.
- Six planted slips, all of which the tests caught. Four passed `stet prove`: a `close` that does
  nothing, a count that includes ended connections, and two ways for an update to renew a silent one.

Connections that are made to collide in the learning balancer's Map weren't tried.

### For the owner to decide
The rules allow each of these. Each starts with pi alone, and "drain" changes to pi 0 and rock 1.
The limit is 100, except in the last. The owner has since settled two: README.md warns of the second,
and the calls in the last now do a bounded amount of freeing.

1. **Should a stranger be able to keep a drain from finishing?** Drain at 0. At 100, a later packet
   of a connection that never sent a first one goes to pi. If it sends one every 100, pi still isn't
   safe at 1,000,000. You can't list who is on pi in order to close them.
2. **Should there be a way back from one wrong time?** Give one packet a time of 10^9 when it's
   really 50. Every other connection ends, and the clock then stands still, so nothing lapses. After
   the next change, a million connections were remembered. At a real time of 2,000,000 they all
   still were, even with a limit of 0, and the machine that had lost its slots wasn't safe. A board
   whose clock is set wrongly and then put right could do this, and README.md doesn't say to use a
   monotonic clock.
3. **Should a repeated first packet move an open connection?** Open one at 0, and drain at 1. It goes
   to pi at 2. A late copy of its SYN at 3 goes to rock, and so does all that follows, with no warning.
4. **Should a closed connection's last packets reach its machine?** Drain at 0, and keep a connection
   busy on pi until you close it at 150. A last ACK at 150 goes to rock. Had the slot still been held,
   it would have gone to pi, and opened the connection again.
5. **Should a higher limit hold a slot for a connection that has ended?** Open one at 0, and drain at
   90. It ends at 101. Raise the limit to 1000 at 150, and its next packet, at 1090, goes to pi and
   opens it again. That looks like coming back, though README.md says that it "stays ended".
6. **Should there be a cap on what's remembered?** Just after rock joins with a weight of 4, a million
   forged first packets leave 800,347 remembered. A lower limit gets rid of them sooner, but
   that ends quiet, real connections too.
7. **Should one call of `set_idle_limit` or `advance` do a bounded amount of freeing?** With 4.8
   million remembered, lower the limit so that one stays open. The call takes 0.5 s, while no packet
   is routed, and gives back none of the 400 MB. The next `advance` takes 0.4 s more, and the room is
   back after one or two of them. With none left open it takes 12 ms. With a thousand left open and
   no packets, the room comes back after more than a thousand calls of `advance`. The longest time
   that README.md gives for this call is 75 ms.

## 2027-01-09: a second look, where the last review didn't go
It found one small bug, which is in speed. It found no wrong answer, panic or hang. The bug has since
been fixed, and the owner has settled all three questions by having README.md give the warnings and
the times.

### The bug: packets can be slow with nothing remembered and no recent change
**Input.** Start a `LearningBalancer` with pi alone, the default size and a limit of 100.
1. At 0, change to pi 0 and rock 1.
2. At 1, send the first packets of a million different connections of 13 bytes.
3. At 100, send a later packet of "ssh", and then close "ssh".
4. At 150, send a first packet of "x". Now `remembered_count` is 0, and the change isn't recent.
5. Still at 150, time the first packets of a million new connections.

**The right answer.** Each costs about what a `Balancer`'s `route` does, which was 7 to 15 ns here.
Rule 11 in NOTES.md and "Speed" in README.md both promise that, with no exception, as the ticket for
the learning balancer asked. README.md allows slower packets "when many end and a few don't", but
here they have all ended.

**What it did.** In three runs of a release build, the next 500,000 packets took 415 to 862 ns each,
which is some 30 to 90 times as long. The rest took 8 to 18 ns. Without step 3, they all took 8 to
18 ns. So about 0.3 s is lost in all.

### What was tried
- The same traffic through a `Balancer` with a true list, a `LearningBalancer`, and a second one with
  reversed lists, tripled weights, and times scaled by 2^40 and begun at 2^63, which was often
  replaced by its copy. In 2,100 runs of 3,000 steps, with sizes from 2 to 65,537, odd names and
  changing limits, every route and report agreed, and no open connection left a listed machine.
- Those runs in a release build, and the first 210 in development, JavaScript and Wasm builds. All
  gave the same answers. A table that's built as a `const` equals one that's built at run time.
- Six patterns of nearly equal keys, of 13 to 200 bytes, in the learning balancer's Map. Half a
  million of each took about as long as random ones. No attack was worked out from the Map's own hash.
- Closing and opening 3 million connections, at 16 counts from 1,000 to 2^20. None took over 3 ms.
- A flood of 4 million, and then 20 million more first packets, with 4,000 scattered survivors or
  with a change every 90. The process went from 320 MB to about 30 MB, and stayed there.
- 1,800 single changes among 2 to 10,000 machines. At most 1.4% of the slots moved needlessly.
- A learning balancer of 100 million slots, whose update took 29 s, and one with 65,537 draining
  machines, where asking whether each was safe took 3 s in all.
- A caller that says `must only panic explicitly`, which is released with both kinds of balancer.
  `stet prove deps` passes in it.

### For the owner to decide
1. **Should a mistyped name be called safe?** Drain pi while a connection is open on it.
   `is_safe_to_unplug("pi")` is false, but it's true for "Pi", and for "pi" with a newline after it.
   `pinned_to("Pi")` is 0 too. The rules say so, but a script that waits on either would unplug a busy
   board.
2. **Should README.md warn about one balancer behind another?** Share a million connections among
   "0" to "3", and share those of "0" again among workers that are also named "0" to "3". All 249,703
   go to one worker, with no warning. They're shared evenly if the workers have other names, or if
   the second table's size is 65,539.
3. **Should README.md give the longer pauses with a million remembered?** It says that a rare packet
   takes up to 10 ms. After 4 million of them were closed and opened again at random, the packet that
   found them all ended took 32 to 45 ms. An `update` with them open took 150 to 190 ms, and README.md
   only gives the busy day's 4 ms.
