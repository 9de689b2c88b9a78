# Reviews

## 2027-01-07, at 3883e30
**No bug found.**

I added the package to a separate program, and compared it with a new model of NOTES.md's rules, over 40,000 random runs of 150 calls. Every refusal, transmission, drop, count of withdrawn frames, promised time, delivered frame and report agreed. Nothing panicked, and no frame was left stuck. The runs had:
- up to eight queues and 128 windows, cycles of up to 2^48 ticks, and clocks at and just short of 2^61
- sizes and windows on both sides of each limit for a cut, 9,000-byte frames, and queues of 0 to 65,536 bytes
- deadlines within a tick of the first end, and the least and greatest Int
- lost packets, and emptying at a picture's last legal cut, between its pieces, and twice over

README.md's three examples and the demo print what it shows. Times stayed nearly level from 8 to 20,000 windows or frames, and the benchmark is close to README.md's figures.

### Gaps for the owner to decide
These aren't bugs. All but the last are given in README.md or NOTES.md, but I saw each do harm. Windows are written as ticks and open queues. Queues 6 and 7 are express, and commands have 60 bytes unless a size is named.

1. **A drop can be reported cycles after its deadline, too late to stop the belt.** Windows 100 [7], 12,400 [0]. At 0, offer three commands, and a fourth with deadline 100. It's accepted, and its drop is reported at 25,084.
2. **A lower express queue can cost an emergency stop its opening.** Windows 450 [6], 100 [6, 7], 450 [6]. Offer queue 7 a stop at 467, with deadline 1,550, which is more than the promised time. One command in queue 6 at 1,440 gets it dropped. With queue 6 kept busy with 76-byte commands, a stop with no deadline was still waiting after 100 cycles.
3. **One old command can reach the diverter after an emptying.** One window, 1,000 [0, 7]. Offer a command at 0, and empty its queue at 1. That returns 0, as an empty queue would, and the command comes out at 84. So does a 1,500-byte picture, at 1,524, if it's emptied at 1,449 or later.
4. **Commands in one camera's window can shut another camera out.** Windows 1,600 [0, 7], 1,600 [1]. At the start of each cycle, offer queue 0 1,500 bytes and queue 1 1,514. Queue 1 sends 100 pictures in 100 cycles. Add one 100-byte command 300 ticks into each cycle, and it sends none.
5. **A withdrawn command can still cost another camera a cycle.** Windows 500 [0], 524 [0, 7], 1,000 [1]. At 0, offer a command, 1,000 bytes to queue 0 and 976 to queue 1. Empty queue 7 at 300. The cut is still made, so queue 0 ends at 1,048, and queue 1 starts at 3,048 and not 1,024.
6. **Waiting commands can starve a picture on a mostly silent wire.** Windows 84 [0, 7], 116 [0], with a command always waiting. A 119-byte picture hadn't gone after 100 cycles, in which the wire was 58% silent.
7. **The receiver doesn't notice a repeated whole frame, or a lost command.** Given a command's packet twice, it delivers it twice, and so it does an uncut picture, even after a later one. The port never repeats a packet, so that matters only if something on the way can.
