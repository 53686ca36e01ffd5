# Notes

## Rules that always hold
1. Each machine's slot count is within one of its exact weighted share.
2. Balancers that are given the same machines and size choose alike, whatever their release, and in
   whatever order I list the machines.
3. An open connection stays with its machine for as long as that machine is available, which means
   listed, at any weight.
4. Nothing is sent to a machine that I've unplugged, and nothing is turned away while some machine
   has a weight.
5. The report of a change has every slot that changed hands, and no other.
6. A `Balancer` pins only open connections that would otherwise go to the wrong machine. A
   `LearningBalancer` remembers only open ones that the table would send elsewhere, or whose slot
   recently changed hands.
7. A `LearningBalancer` frees the rest without stalling, whether I only send packets or only give
   the time, so they don't pile up in memory.
   - No ordinary packet goes through all that's remembered. With nothing remembered and no recent
     change, a packet costs about what a `Balancer`'s does, and allocates nothing, whatever came
     before. Only the first may take longer, to drop what has ended.
   - Setting the limit or giving the time never pauses for much longer than it does when every
     remembered connection ends at once, however many stay open, and whichever they are.
8. Unplugging a machine moves no open connection once its weight and its `pinned_to` are 0, or a
   `LearningBalancer` calls it safe. Nothing goes to such a machine until a change gives it a slot.
9. Every call finishes, and panics only for one of the mistakes that README.md lists.
10. A refused change changes nothing, not even a `LearningBalancer`'s clock.
11. Setting the idle limit is never refused, and never changes the table. The old limit applies up
    to the time that I give. From then on the new one applies to every open connection, counting
    from its last packet, and says what "recently" means. Setting the limit that it already has is
    the same as giving the time alone.

## Other rules that a user would notice
- Any text is a name.
- Slots left over from rounding shares down go to the largest fractions, and in a tie to the name
  that sorts first.
- A machine whose exact share is less than one slot may get none.
- A connection that's listed twice in an update is pinned once, but is reported twice if it's
  stranded.
- A pin lasts until `close`, or an update that doesn't need it. Until then, a new connection with
  the same bytes goes to the pinned machine, even one that's draining.
- If a slot has had several recent owners, a later packet of a connection that isn't open goes to
  the one that may still have the slot's silent connections. If none may, it goes to the table's
  choice.
- A machine with no slot and no open connection may be called safe before the idle limit has passed,
  if no silent connection could be on it.
- Once a slot is no longer held for a former owner, a higher idle limit doesn't hold it again. What
  a lower limit ended stays ended, even if I raise it again at the same time.
