# Notes

## Open questions about the spec
None.

## Rules that must always hold
1. A bulk transmission never runs into a protected window.
2. A frame is cut only where both pieces meet the minimum length.
3. A resumed frame comes out byte for byte.
4. A frame with a missing piece is discarded.
5. A command whose gate stays open waits for at most 143 ticks of bulk traffic, and for none in a protected window.
6. Bulk traffic takes none of an opening from a command that has waited for 143 ticks.
7. A frame that the port accepts is sent once, in its queue's order, unless it's dropped for its deadline, it's withdrawn or other traffic starves it, and it gets out once that traffic stops. It starts only while its gate is open.
8. Each transmission or drop takes constant time, however long the queues and the timetable are, however many windows a turn has, and however many commands go stale together. That includes the wait for an opening: the work in one call of `next` has a bound that depends only on the frame's size.
9. A bulk frame that no express frame has held up or cut is never on the wire while its own gate is closed.
10. No command ends after its deadline. Each accepted one is sent once, reported dropped once or withdrawn, never two of those, and one without a deadline is never dropped.
11. A command that's given the promised time, and meets no other command, is never refused as too late or dropped, whatever the pictures do.
12. No frame that's counted as withdrawn ever comes out of the receiver. Each accepted frame is counted once: as sent, dropped or withdrawn, unless it's still queued.
13. Emptying a queue never loses another queue's frame, or one that's offered afterward.
14. Emptying takes constant time, however many frames the queue holds. Its work has a bound that depends only on one frame's size.
15. A packet with 1 to 64 zero bytes added to its end is dropped, whatever its frame holds, and even if that was withdrawn.
16. One, two or three flipped bits, anywhere in one packet of a frame of up to 1,518 bytes, never make a wrong frame come out, or make a picture a command or the reverse. That's so whatever the frame holds, even if it was withdrawn or other packets are lost.
17. A bulk packet is 12 bytes longer than its piece, and the bytes that have gone before a cut don't depend on that cut.
18. A queue that no window opens takes no memory for frames.

## Other rules
- A protected window is any window that opens no bulk queue.
- The minimum length is Ethernet's, as in IEEE 802.3br: 60 bytes of the frame, and a checksum of 4.
- Wasted wire time is the extra framing that cuts add, and all the time that the wire is silent while a frame waits. The report gives the parts separately.
- A bulk queue's *turn* is an unbroken run of windows that each open its gate or are protected, and it may run on past the end of the cycle. It never ends if the gate is open in every unprotected window.
- A bulk frame that doesn't fit whole before its gate closes starts only if its size is at most what the turn's openings hold. The present one holds its remaining ticks less 24. Each later one holds its ticks less 24, or nothing if it's under 143 ticks. Express traffic is left out of the sum.
- A frame that could never start is refused when it's offered, as never fitting.
- A frame that may not start yet lets a lower queue's frame go, but never a later one from its own queue. Silence while its gate is open counts as guard time.
- A suspended frame resumes in any window that isn't protected, since it holds the receiver's only buffer. So express traffic can push its end into another queue's window.
- A bulk frame is cut for a protected window as late as it can be. If its gate closes just to hand over to another bulk queue, it starts only if it fits whole.
- A bulk frame is cut for an express frame at the first legal byte after which that frame can start. It isn't cut for one that would miss its gate anyway.
- If a waiting command's gate has yet to open, a bulk frame is cut as late as it can be before that, and doesn't start if no piece would be over in time. That costs up to 142 silent ticks for each opening.
- A lower queue needn't make room for the opening of a higher one of its own class, express or bulk.
- Only a protected window keeps the wire clear for a command that hasn't come yet. In any other, one that comes at the last moment may miss a short opening, and take the next.
- Priority is strict, so a busy queue can starve a lower one. Commands that are always waiting starve a bulk frame if no piece of it fits between their openings. If that frame is suspended, every other picture waits too, until it resumes or its queue is emptied. The worst waits include frames that are still queued.
- A short frame is refused and not padded, since it then wouldn't come out byte for byte.
- A bulk frame that would have to be cut is refused unless some run of unprotected ticks has room for any rest that can't be cut again. That's 143 ticks, for a last 119 bytes, or fewer for a frame of under 179 bytes.
- A frame takes up room in its queue until its last piece has been sent, or it's dropped or withdrawn.
- A command's *first end* from some tick is when it would end, if it started at the first tick from then on at which its gate has room for all of it. Other waiting frames are left out.
- An offer is refused as too late if its first end is after its deadline. That's counted from now if the wire is silent, and else from the end of the present transmission, with a bulk one cut as soon as is legal. A refused offer cuts nothing.
- A deadline on a bulk queue is refused. Every other reason, even a full queue, comes before that one and before being too late.
- Whenever the wire is free, before anything is picked, each express queue's oldest command is dropped if its first end from now is after its deadline. Higher queues go first, each until its oldest can stay. A drop takes no ticks, and isn't made at the very tick that the caller runs until.
- A cut or a silence that was made for a command isn't undone if that command is then dropped or withdrawn. That goes for a cut that's still to come in the present transmission. Either still counts as holding the picture up, for rule 9.
- A dropped command counts in both worst times up to its drop, and isn't counted as sent.
- Emptying a queue withdraws all of its frames, even a suspended one, except one that's on the wire and can't be stopped by a legal cut. That's a command, or a picture whose transmission carries its last byte and is too short or too far gone to cut (rule 2). It's sent as usual, and isn't in the count.
- A picture that's withdrawn on the wire is cut as soon as is legal, and its room is free at once. `next` still returns that piece when it ends, with a `left` that's never sent. `has_frames` doesn't count it.
- That piece counts as a cut. The bytes that a withdrawn picture had sent don't count as wasted time.
- A withdrawn frame counts in both worst times up to its withdrawal, though one that had started keeps the wait that it had. It isn't a drop, even if its deadline has passed, and has no margin.
- The *promised time* is the longest from an offer to its first end, over every tick of the cycle, if pictures first hold the wire for 143 ticks, or until a protected window if that's sooner. It's the timetable's answer, so it takes no account of a port's limits.
- A command *meets* another if that's in any queue, or on the wire, at some time between its own offer and its start.
- A bulk packet has a 48-bit serial number in place of six bytes of 802.3br's preamble. The standard's counts wrap at four, so with those alone no receiver could keep rule 4.
- A bulk header ends with a CRC-8 of its own. A piece's checksum is a masked CRC-32 whose top bit is a parity bit. packet.stet gives the layout. Express packets are ordinary Ethernet.
- A bulk packet whose header fails its CRC-8 is dropped as unreadable. Like a lost one, it leaves a half-stitched frame to be discarded at the next bulk packet.
- Each port starts its serial numbers at 0, so a new port needs a new receiver.
- The receiver has no clock. It discards a frame whose last piece was lost, or that was withdrawn partway, when the next bulk packet arrives.
- A cycle lasts at most 2^48 ticks, and the clock stops at 2^61.
