# Notes

## Open questions about the spec
- **What is a protected window?** Here it's any window that opens no bulk queue, so there's no flag to forget.
- **Should bulk traffic make room for a command's opening outside a protected window?** Here it does, once the command is waiting, at a cost of up to 142 silent ticks for each opening. Otherwise a steady stream of pictures can run over every short opening, and the command is never sent.
- **Should a lower express queue make room for a higher one's opening too?** Here it doesn't. An express frame is never cut, so holding one back could cost a whole frame of silence. A busy queue 6 can therefore run over every short opening of queue 7, unless the timetable closes queue 6 there. The same goes for two bulk queues.
- **What is the minimum length?** Here it's Ethernet's: 60 bytes of the frame, and a checksum of 4. That's as in IEEE 802.3br.
- **May a suspended frame resume after its own gate has closed?** Here it may, in any window that isn't protected. It holds the receiver's only buffer, so leaving it there would block every other bulk queue. But that can take all of another queue's window. With 200 ticks for queue 0, 100 protected and 900 for queue 1, a stream of 1,000-byte frames in queue 0 keeps queue 1 from ever sending. The alternative is to refuse, or not to start, a frame that can't finish inside its own gate's openings.
- **May bulk packets depart from 802.3br?** Here they do, in two ways. Sizes and timing are the same, and express packets are ordinary Ethernet, but real 802.3br hardware and this package can't read each other's bulk frames.
  - Each has a 48-bit serial number in place of six bytes of preamble. The standard's counts wrap at four, and some frames that lose four pieces leave exactly the packets of a shorter frame, so no receiver could keep rule 4.
  - A last piece has half of its checksum inverted. With the standard's, one damaged byte of header can turn a picture into a command, and two of checksum can make a piece look like a whole frame.
- **Must a receiver outlive a port's restart?** Here it needn't. Each port starts its serial numbers at 0, so a new port needs a new receiver. An old one that's partway through a frame can join it to the new port's, if the first piece is lost and the two checksums agree, as they do for frames of `ff ff ff ff` and zeros. The alternative is to let the caller choose the first serial number.
- **Does constant time include the wait for an opening?** Here it does. One call of `next` does a bounded amount of work, however many openings it passes up. The bound depends on the frame's size, and not on the timetable or the queues.
- **What counts as wasted wire time?** Here it's the extra framing that cuts add, and all the time that the wire is silent while a frame waits. The report gives the parts separately.

## Rules that must always hold
1. A bulk transmission never runs into a protected window.
2. A frame is cut only where both pieces meet the minimum length.
3. A resumed frame comes out byte for byte.
4. A frame with a missing piece is discarded.
5. A command whose gate stays open waits for at most 143 ticks of bulk traffic, and for none in a protected window.
6. Bulk traffic takes none of an opening from a command that has waited for 143 ticks.
7. A frame that the port accepts is sent once, in its queue's order, unless other traffic starves it. It starts only while its gate is open.
8. Picking a transmission takes constant time, however long the queues and the timetable are.

## Other rules
- A frame that doesn't fit before its gate closes lets a lower queue's frame go, but never a later one from its own queue.
- A bulk frame is cut for a protected window as late as it can be. If its gate closes just to hand over to another bulk queue, it starts only if it fits whole.
- A bulk frame is cut for an express frame at the first legal byte after which that frame can start. It isn't cut for one that would miss its gate anyway.
- If a waiting command's gate has yet to open, a bulk frame is cut as late as it can be before that, and doesn't start if no piece would be over in time.
- Only a protected window keeps the wire clear for a command that hasn't come yet. In any other, one that comes at the last moment may miss a short opening, and take the next.
- Priority is strict, so a busy queue can starve a lower one. Commands that are always waiting starve a bulk frame if no piece of it fits between their openings. The worst waits include frames that are still queued.
- A short frame is refused and not padded, since it then wouldn't come out byte for byte.
- A bulk frame that would have to be cut is refused unless some run of unprotected ticks has room for any rest that can't be cut again. That's 143 ticks, for a last 119 bytes, or fewer for a frame of under 179 bytes.
- A frame takes up room in its queue until its last piece has been sent.
- The receiver has no clock. It discards a frame whose last piece was lost when the next bulk packet arrives.
- A cycle lasts at most 2^48 ticks, and the clock stops at 2^61.
