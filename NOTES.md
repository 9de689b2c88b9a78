# Notes

## Open questions about the spec
- **What is a protected window?** Here it's any window that opens no bulk queue, so there's no flag to forget.
- **What is the minimum length?** Here it's Ethernet's: 60 bytes of the frame, and a checksum of 4. The pieces are laid out as in IEEE 802.3br.
- **May a suspended frame resume after its own gate has closed?** Here it may, in any window that isn't protected. It holds the receiver's only buffer, so leaving it there would block every other bulk queue.
- **What counts as wasted wire time?** Here it's the extra framing that cuts add, and all the time that the wire is silent while a frame waits. The report gives the parts separately.

## Rules that must always hold
1. A bulk transmission never runs into a protected window.
2. A frame is cut only where both pieces meet the minimum length.
3. A resumed frame comes out byte for byte.
4. A frame with a missing piece is discarded.
5. A command whose gate is open waits for at most 143 ticks of bulk traffic, and for none in a protected window.
6. A frame that the port accepts is sent once, in its queue's order, and starts only while its gate is open.
7. Picking a transmission takes the same time however long the queues and the timetable are.
