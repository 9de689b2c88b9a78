# Reviews

## 2027-01-07, at 3883e30
**No bug found.**

I added the package to a separate program, and compared it with a new model of NOTES.md's rules, over 40,000 random runs of 150 calls. Every refusal, transmission, drop, count of withdrawn frames, promised time, delivered frame and report agreed. Nothing panicked, and no frame was left stuck. The runs had:
- up to eight queues and 128 windows, cycles of up to 2^48 ticks, and clocks at and just short of 2^61
- sizes and windows on both sides of each limit for a cut, 9,000-byte frames, and queues of 0 to 65,536 bytes
- deadlines within a tick of the first end, and the least and greatest Int
- lost packets, and emptying at a picture's last legal cut, between its pieces, and twice over

README.md's three examples and the demo print what it shows. Times stayed nearly level from 8 to 20,000 windows or frames, and the benchmark is close to README.md's figures.

### Gaps for the owner to decide
These aren't bugs. All but the last are given in README.md or NOTES.md, but I saw each do harm. Windows are written as ticks and open queues. Queues 6 and 7 are express, and commands have 60 bytes unless a size is named.

1. **A drop can be reported cycles after its deadline, too late to stop the belt.** Windows 100 [7], 12,400 [0]. At 0, offer three commands, and a fourth with deadline 100. It's accepted, and its drop is reported at 25,084.
2. **A lower express queue can cost an emergency stop its opening.** Windows 450 [6], 100 [6, 7], 450 [6]. Offer queue 7 a stop at 467, with deadline 1,550, which is more than the promised time. One command in queue 6 at 1,440 gets it dropped. With queue 6 kept busy with 76-byte commands, a stop with no deadline was still waiting after 100 cycles.
3. **One old command can reach the diverter after an emptying.** One window, 1,000 [0, 7]. Offer a command at 0, and empty its queue at 1. That returns 0, as an empty queue would, and the command comes out at 84. So does a 1,500-byte picture, at 1,524, if it's emptied at 1,449 or later.
4. **Commands in one camera's window can shut another camera out.** Windows 1,600 [0, 7], 1,600 [1]. At the start of each cycle, offer queue 0 1,500 bytes and queue 1 1,514. Queue 1 sends 100 pictures in 100 cycles. Add one 100-byte command 300 ticks into each cycle, and it sends none.
5. **A withdrawn command can still cost another camera a cycle.** Windows 500 [0], 524 [0, 7], 1,000 [1]. At 0, offer a command, 1,000 bytes to queue 0 and 976 to queue 1. Empty queue 7 at 300. The cut is still made, so queue 0 ends at 1,048, and queue 1 starts at 3,048 and not 1,024.
6. **Waiting commands can starve a picture on a mostly silent wire.** Windows 84 [0, 7], 116 [0], with a command always waiting. A 119-byte picture hadn't gone after 100 cycles, in which the wire was 58% silent.
7. **The receiver doesn't notice a repeated whole frame, or a lost command.** Given a command's packet twice, it delivers it twice, and so it does an uncut picture, even after a later one. The port never repeats a packet, so that matters only if something on the way can.

## 2027-01-07, at 5181e77
**Two bugs found.** In each, the receiver delivers part of a picture as a whole one, with no warning. Both need a packet to be changed on the way, which the last review didn't try. I found no bug in the port's choices or its report.

### Bugs
Both start from README.md's first example: windows 1,000 [0, 7], 200 [7], with 1,500 bytes of `aa` offered at 0 and a command at 300. Its first packet has 304 bytes, and carries 292 of the picture's.

1. **Two zero bytes after a piece always make it a whole picture.**
   - *Input:* Add `00 00` to the end of the first packet before `receive`, as padding would.
   - *Right answer:* `:dropped(:damaged)`, and no picture. SPEC.md says that a frame with a missing piece is discarded. NOTES.md says that slight damage can't turn a piece into a whole frame. README.md allows about one miss in four billion random changes, but this one needs no luck, and no knowledge of the frame.
   - *What it did:* It returned `:bulk`, with a picture of 294 bytes: the 292, and `f4 a7`, which weren't in the frame. The later pieces were dropped as out of sequence, and `discarded` stayed 0.
   - *How widely:* It happened to all of 10,000 pictures with random bytes, sizes and cuts. Padding the example's middle piece instead gives a picture of 870 bytes. In README.md's example of emptying, the padded piece of the *withdrawn* picture comes out. A padded command or last piece is rightly dropped.
2. **Three flipped bits can make a piece a whole picture.** This is far less likely.
   - *Input:* In the first packet, XOR byte 96 with `18` and byte 218 with `10`. Positions count from 0, and the masks are in hex.
   - *Right answer:* `:dropped(:damaged)`, by the same line of NOTES.md. That's what a 292-byte command with the same flips gets, and Ethernet's CRC-32 catches any three flipped bits at this size.
   - *What it did:* It returned `:bulk`, with a picture of 292 bytes, two of them wrong. Flips at the same distances from the packet's end do so to the middle piece, and to the withdrawn one.
   - *How widely:* By calculation, 67 sets of three bits do it in a piece of 1,458 bytes, and no one or two bits do.

### What else I tried
All of this was from a separate program, and gave right answers:
- 6,000 random runs, each replayed a tick at a time, with every window split into single ticks, with the cycle written out up to 65 times, with it rotated and started up to 2^60 ticks later, and with refused offers between the calls.
- Every header and checksum of those runs' 92,750 packets, against my own encoder and zlib's CRC. I also recounted the cuts, the wire's busy time, and the sent, dropped and discarded frames.
- Every sequence of five packets from a command and two equal pictures, and every change to one header byte. The frames were random, blank, all preamble, or held other packets or their own checksums.
- Every other tail of one or two bytes, and runs of up to eight bytes inserted, deleted or overwritten at each position.
- Bad timetables, a million windows of 1 to 200 million ticks (under 2 s and 1.7 GB), and a 16 MiB frame in about 141,000 pieces.

### More gaps for the owner to decide
These are written as in the list above, and continue its numbers.

8. **One stuck picture stops every camera, even one whose window has no commands.** Windows 100 [0], 100 [0, 7], 100 [], 110 [1], 100 []. At the start of each cycle, offer a command, and 80 bytes to queue 1, which sends 100 pictures in 100 cycles. Also offer queue 0 one of 176 bytes at 0. It's cut and doesn't resume, and queue 1 sends none, on a wire that's 83% silent.
9. **A lower camera can shut a higher one out.** Windows 1,000 [0], 1,600 [0, 1], 1,000 [0]. Offer queue 1 1,500 bytes at the start of each cycle, and it sends 100 in 100 cycles. Offer queue 0 the same as well, and queue 1 sends none.
10. **Commands that swap places on the way are both delivered, in the wrong order,** with no fault.
11. **`discarded` can be 0 though pictures are lost.** Lose the second of three uncut pictures, and the receiver gives no sign of it. Lose a cut one's first piece, and its last is dropped but not counted.
12. **A packet that's cut short is delivered if the frame holds its own checksum there.** Offer a 124-byte command that ends in the CRC-32 of the rest, as a captured Ethernet frame does. Lose the packet's last four bytes, and a command of 120 comes out.
13. **An old receiver can join two ports' pieces.** One window, 1,000 [0, 7], and a picture of `ff ff ff ff` and 996 zeros. A command cuts it at 100 in one port, and at 300 in a new one. The old port's first piece and the new one's last come out as a picture of 800 bytes.
14. **A withdrawn picture's bytes count as useful.** The same window. Offer 1,500 bytes, and empty the queue at 1,448. At 1,464, nothing has come out, but `useful()` is 1,440 and `wasted()` is 24.
15. **A port takes about 12 times `queue_bytes` at once, however few queues it uses.** With two queues in the timetable, 256 MiB took 3 GB.
