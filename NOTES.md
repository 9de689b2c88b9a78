# Notes

## Open questions about the spec
None.

## Rules that must always hold
1. A bulk transmission never runs into a protected window.
2. A frame is cut only where both pieces meet the minimum length. That's Ethernet's: 60 bytes of the frame, and a checksum of 4.
3. A resumed frame comes out byte for byte, and one with a missing piece is discarded.
4. A command whose gate stays open waits for at most 143 ticks of bulk traffic, and for none in a protected window. Once any command has waited for 143 ticks, bulk traffic takes none of an opening from it.
5. Each accepted frame stays queued until it's sent, reported dropped or withdrawn, and is counted once, as just one of those. One that's counted as withdrawn never comes out of the receiver.
6. A queue's frames are sent in order, and each starts only while its gate is open. One that other traffic starves gets out once that traffic stops.
7. A bulk frame that no express frame has held up or cut is never on the wire while its own gate is closed.
8. No command ends after its deadline, and one without a deadline is never dropped.
9. A command that's given the promised time, and meets no other command, is never refused as too late or dropped, whatever the pictures do.
10. Emptying a queue never loses another queue's frame, or one that's offered afterward.
11. Each transmission, drop or emptying takes constant time, including the wait for an opening. The work in one call of `next` or `empty` has a bound that depends only on one frame's size, however long the queues, the timetable and its turns are, and however many commands go stale together.
12. A packet with 1 to 64 zero bytes added to its end is dropped. One, two or three flipped bits, anywhere in one packet of a frame of up to 1,518 bytes, never make a wrong frame come out, or make a picture a command or the reverse. Both hold whatever is in the frame, even if it was withdrawn or other packets are lost.
13. A bulk packet is 12 bytes longer than its piece, and the bytes that have gone before a cut don't depend on that cut.
14. A queue that no window opens takes no memory for frames.

## Other rules
### Queues and turns
- Nothing is started or dropped at the very tick that the caller runs until.
- A frame takes up room in its queue until its last piece has been sent, or it's dropped or withdrawn.
- A frame that may not start yet lets a lower queue's frame go.
- Priority is strict, so a busy queue can starve a lower one. Commands that are always waiting starve a bulk frame if no piece of it fits between their openings.
- A turn may run on past the end of the cycle.
- A bulk frame that would have to be cut is refused unless some run of unprotected ticks has room for any rest that can't be cut again. That's 143 ticks, for a last 119 bytes, or fewer for a frame of under 179 bytes.

### Cuts
- A bulk frame is cut for a protected window as late as it can be. If its gate closes just to hand over to another bulk queue, it starts only if it fits whole.
- A bulk frame is cut for an express frame at the first legal byte after which that frame can start. It isn't cut for one that would miss its gate anyway.
- If a waiting command's gate has yet to open, a bulk frame is cut as late as it can be before that, and doesn't start if no piece would be over in time. That costs up to 142 silent ticks for each opening.
- Only a protected window keeps the wire clear for a command that hasn't come yet. In any other, one that comes at the last moment may miss a short opening, and take the next.
- A cut or a silence that was made or is due for a command isn't undone if that command is then dropped or withdrawn. It still counts as holding the picture up, for rule 7.
- The piece of a picture that's withdrawn on the wire counts as a cut, and has a `left` that's never sent.

### Deadlines
- A command's *first end* from some tick is when it would end, if it started at the first tick from then on at which its gate has room for all of it. Other waiting frames are left out.
- A command is refused as too late, or dropped, if its first end is after its deadline. That's counted from now if the wire is silent, and else from the end of the present transmission, with a bulk one cut as soon as is legal.
- The *promised time* is the longest from an offer to its first end, over every tick of the cycle, if pictures first hold the wire for 143 ticks, or until a protected window if that's sooner. It's the timetable's answer, so it takes no account of a port's limits.
- A command *meets* another if that's in any queue, or on the wire, at some time between its own offer and its start.

### Packets
- An express packet is ordinary Ethernet. A bulk one has the layout that packet.stet gives, with a 48-bit serial number, a CRC-8 of its header, and a masked CRC-32 whose top bit is a parity bit. 802.3br's counts wrap at four, so with those alone no receiver could keep rule 3.
- A bulk packet whose header fails its CRC-8 is dropped as unreadable, and leaves the receiver as a lost one would.
