# express
This Stet package is a switch port for a cable that carries both urgent commands and bulky pictures, as an airport's baggage diverters and tag cameras need. It gets the commands through on time in two ways. It opens and closes eight queues on a repeating timetable, and it cuts a picture partway to let a command pass. A simulated receiver stitches the pieces together in one buffer, and the port reports its worst waits and wasted wire time.

It's modeled on Ethernet's timed gates (IEEE 802.1Qbv) and frame preemption (802.3br). It isn't compatible with real hardware: it has no link handshake, and its bulk packets have their own header and checksum, since the standard's can hide a lost piece or slight damage.

## Sending a picture and a command
You choose which queues are *express*. Those carry the frames that this page calls commands. The others are *bulk*, and carry pictures. A timetable is a cycle of *windows*, each of which opens the *gates* of some queues for a time. A window that opens no bulk queue is *protected*: no picture is on the wire during it, so it's kept clear for commands.

Time is counted in *ticks*. A tick is the time that one byte takes on the wire, which is 80 ns at 100 Mb/s, or 8 ns at 1 Gb/s. A transmission takes 24 ticks more than the bytes that it carries, for its header, checksum and gap. The port has no clock of its own. You queue frames with `offer`, and move time forward with `next`.

To try it, make a program with `stet new sorter tool empty`. In its folder, run `stet add DIR airport/express`, where DIR is this package's folder. Then put this in src/main.stet, and run it with `stet run src/main.stet`.

```stet
import airport/express { Port, Receiver, Timetable, Window }

fn main() {
  // Queue 7 is express. The second window opens no bulk queue, so it's protected.
  windows = [Window { ticks: 1000, open: [0, 7] }, Window { ticks: 200, open: [7] }]
  var egress = Port.new(Timetable.new(windows, express: [7])), receiver = Receiver.new()

  egress.offer(0, List.filled(1500, u8(0xaa)))  // A picture arrives at tick 0,
  run(edit egress, edit receiver, until: 300)
  egress.offer(7, List.filled(60, u8(0x01)))  // and a command at tick 300.
  run(edit egress, edit receiver, until: 3000)

  report = egress.report()
  Console.print("the command waited {report.queues[7].worst_wait}, and {report.wasted()} were wasted")
}

fn run(edit egress: Port, edit receiver: Receiver, until: Int) {
  while egress.next(until) is some(event) {
    :sent(sent) = event else panic("only a command with a deadline can be dropped")
    outcome = match receiver.receive(egress.packet()) {
      :express(frame) => "a command of {frame.size} bytes"
      :bulk => "a picture of {receiver.bulk_frame().size} bytes"
      :partial => "a piece of {sent.size} bytes"
      :dropped(fault) => "dropped, as {fault.meaning}"
    }

    Console.print("{sent.start} to {sent.end()}: {outcome}")
  }
}
```
```text
0 to 316: a piece of 292 bytes
316 to 400: a command of 60 bytes
400 to 1000: a piece of 576 bytes
1200 to 1856: a picture of 1500 bytes
the command waited 16, and 248 were wasted
```

The picture is cut once for the command, and once for the protected window. The wasted ticks are the 200 of that window, and 24 for each cut.

## What's proved, in short
The compiler proves these for every timetable and any order of calls:
- No picture runs into a protected window, and a cut leaves at least 60 bytes on each side.
- A frame that's sent, and fits the receiver's buffer, comes out byte for byte if none of its pieces was lost, and doesn't come out at all if any was.
- A picture that's on the wire holds a command up for at most 143 ticks, if that command is the oldest in its queue and its gate stays open.
- No command ends after its deadline, and no frame that you withdraw comes out.

The proofs don't limit how long commands hold each other up, or show that the port never panics. Most of them assume that the cable may lose packets, but doesn't change, repeat or reorder them.

Other things are only tested. They include which frames are accepted, the order among queues, the report's times, and that flipped bits are caught. Constant time is partly proved, and partly measured. [The last section](#whats-proved-in-full) has the full lists, with their conditions. To check them, run `stet prove --thorough` and then `stet test --thorough --scripts` in this folder.

## The demo
`stet build demo/main.stet -o tmp/demo && tmp/demo` sends one second of a baggage sorter's traffic down a 100 Mb/s cable, through four differently configured ports. Commands come on a schedule, and emergency stops at any time.

```text
                   worst wait, in microseconds
                   command       stop    picture       cuts     wasted     intact
priority only        122.9      121.9     3231.4          0      0.00%  7787/7787
gates                  0.0      120.8     3334.4          0      1.91%  7787/7787
cuts                   6.6        7.5     3250.6        985      0.19%  7787/7787
gates and cuts         0.0       11.5     3250.6        987      0.20%  7787/7787
```

## The calls
| On a `Timetable` | What it does |
|-|-|
| `Timetable.new(windows, express)` | It makes a cycle that starts at tick 0, and lasts for `cycle` ticks. It fails if there are no windows, one is shorter than a tick, or they add up to more than 2^48 ticks. |
| `is_open(queue, tick)`, `is_protected(tick)` | They say whether the window at that tick opens the queue's gate, or is protected. The tick can't be negative. |
| `is_express(queue)` | It says whether the queue was listed in `express`. |
| `can_carry(queue, size)` | It says whether the gates let a frame of that size start, and then get through however it's cut. It's false for under 60 bytes, and takes no account of a port's limits. |
| `promised_time(queue, size)` | It returns how long after its offer a command can be promised to end. That's none for a bulk queue, or a size that the queue can't carry. |

| On a `Port` | What it does |
|-|-|
| `Port.new(timetable, limits)` | It makes a port, whose `timetable` you can still read. `Limits` sets the largest frame (`max_frame`, 1,518 bytes by default) and the bytes of frames that each queue holds (`queue_bytes`, 64 KiB). |
| `offer(queue, frame, deadline)` | It queues a frame at the present tick, which is `now`. It fails if the frame is under 60 bytes (it's never padded), is too long, might never get through its gate, or finds its queue full. After those, it fails if it's a bulk frame with a deadline, or a command that's too late for its own. The deadline may be left out. |
| `next(until)` | It runs the wire until a transmission ends or a command is dropped, and returns `:sent(transmission)` or `:dropped(drop)`. If there's neither by `until`, it stops there and returns none. Time can't go backward, or past `last_tick`, which is 2^61. |
| `packet()` | It returns the last transmission's bytes, to give to the receiver. |
| `dropped_command()` | It returns the last dropped command's bytes. |
| `empty(queue)` | It withdraws all the frames that it can from a queue, at the present tick, and returns how many. It never fails. |
| `has_frames()` | It says whether any frame is waiting or partly sent. A withdrawn picture doesn't count, even while its piece is still on the wire. |
| `report()` | It returns the counts and times that the next section explains. |

A transmission lasts from its `start` to its `end()`. It carries `size` bytes of a frame from its `queue`, after the `offset` bytes that went earlier, and leaves `left` more. A drop has the command's `queue` and `deadline`, and the `tick` at which it was dropped.

| On a `Receiver` | What it does |
|-|-|
| `Receiver.new(max_frame)` | It makes a receiver, whose buffer holds `max_frame()` bytes. If you raise the port's `max_frame`, raise this too. A new port needs a new receiver: each port numbers its packets from 0, so an old receiver could join two ports' pieces into one frame. |
| `receive(packet)` | It returns a command, or says that a picture is ready, that more pieces are due, or why the packet was dropped. |
| `bulk_frame()` | It returns the picture that's ready. Read it before the next bulk packet, which reuses the buffer. |
| `is_stitching()` | It says whether the buffer holds part of a picture. The receiver has no clock, so if the rest is lost or withdrawn, this stays true until a later bulk packet shows that. |

Express frames go first, then a *suspended* frame, which is one that has been cut, and then new bulk frames. Among express queues, and among bulk ones, the higher number goes first. NOTES.md has the finer rules.

A lower queue doesn't make room for the opening of a higher one of its own class, express or bulk. So a busy queue 6 can run over every short opening of queue 7, and a busy queue 0 over those of queue 1. Close the lower queue in the windows that the higher one needs.

## The report
A report covers the `ticks` from 0 until now, and each of those is in just one of these times:

| Time | What the wire was doing |
|-|-|
| `useful()` | It was carrying frames, with one header, checksum and gap for each. |
| `idle` | It was silent, since no frame was waiting. |
| `gated` | It was silent, since every frame that could go next was behind a closed gate. |
| `guard` | It was silent though such a frame's gate was open, since the gate would close, the queue's turn would end or a command would be due too soon. |
| `cut_overhead()` | It was carrying the extra header, checksum and gap that each of the `cuts` needs. |

`wasted()` is the sum of the last three. **A withdrawn picture's bytes count as useful time,** though they never come out of the receiver. So `useful()` doesn't measure what was delivered.

For each of its `queues`, a report counts the frames that were `sent`, `refused`, `dropped` and `withdrawn`, and gives three more times:
- `worst_wait` is the longest from a frame's offer to the start of its first transmission.
- `worst_delay` is the longest from a frame's offer to the end of its last transmission.
- `least_margin` is the fewest ticks that any command had to spare, among those that were sent with a deadline. It's none until one has been.

Both worst times count a frame that's still queued up to now, so a starved queue can't look healthy. They count a dropped or withdrawn one up to when it left, though one that had started keeps the wait that it had.

## Deadlines
A command's *deadline* is the last tick at which its transmission may end. If it can't make that even with no other frame waiting, `offer` refuses it as `too_late`. If other commands hold it up until it can't, `next` drops it and says so. A command without a deadline is never dropped.

```stet
import airport/express { Port, Timetable, Window }

fn main() {
  windows = [Window { ticks: 200, open: [7] }, Window { ticks: 800, open: [0] }]
  var egress = Port.new(Timetable.new(windows, express: [7]))

  // The first window has room for two of these three commands.
  for number in 1..=3 { egress.offer(7, List.filled(60, u8(number)), deadline: 500) }
  run(edit egress, until: 300)

  egress.offer(7, List.filled(60, u8(4)), deadline: 800) catch reason { Console.print("{reason}") }

  promise = egress.timetable.promised_time(7, 60) else panic("queue 7 can carry 60 bytes")
  Console.print("a command can be promised {promise} ticks")
  egress.offer(7, List.filled(60, u8(5)), deadline: egress.now + promise)
  run(edit egress, until: 2000)
}

fn run(edit egress: Port, until: Int) {
  while egress.next(until) is some(event) {
    Console.print(match event {
      :sent(sent) => "{sent.start} to {sent.end()}: sent"
      :dropped(drop) =>
        "{drop.tick}: dropped command {egress.dropped_command()[0]}, due by {drop.deadline}"
    })
  }
}
```
```text
0 to 84: sent
84 to 168: sent
168: dropped command 3, due by 500
the frame was refused, as it can't end by its deadline
a command can be promised 967 ticks
1000 to 1084: sent
```

A command whose deadline is at least the *promised time* after its offer is never refused as too late or dropped, whenever it's offered and whatever the pictures do. There are two limits:
- **Deadlines never change the order of sending.** A command behind another is only judged once it's the oldest in its queue and the wire is free. So its drop may be reported after its deadline has passed.
- **The promise is for a command that meets no other,** in its own queue or any other. One that's accepted can still be dropped if it does.

## Emptying a queue
After a camera or a controller restarts, its old frames are useless. `empty` *withdraws* them, so that they never come out of the receiver, and frees their room at once. Other queues keep their frames, and the receiver stays in use.

```stet
import airport/express { Port, Receiver, Timetable, Window }

fn main() {
  var egress = Port.new(Timetable.new([Window { ticks: 1000, open: [0, 7] }], express: [7]))
  var receiver = Receiver.new()

  for _ in 0..3 { egress.offer(0, List.filled(1500, u8(0xaa))) }
  run(edit egress, edit receiver, until: 300)

  // The camera restarts while its first picture is on the wire.
  withdrawn = egress.empty(0)
  Console.print("{withdrawn} pictures were withdrawn")
  egress.offer(0, List.filled(200, u8(0xbb)))
  run(edit egress, edit receiver, until: 3000)
}

fn run(edit egress: Port, edit receiver: Receiver, until: Int) {
  while egress.next(until) is some(event) {
    :sent(sent) = event else panic("only a command with a deadline can be dropped")
    outcome = match receiver.receive(egress.packet()) {
      :express(frame) => "a command of {frame.size} bytes"
      :bulk => "a picture of {receiver.bulk_frame().size} bytes"
      :partial => "a piece of {sent.size} bytes"
      :dropped(fault) => "dropped, as {fault.meaning}"
    }

    Console.print("{sent.start} to {sent.end()}: {outcome}")
  }
}
```
```text
3 pictures were withdrawn
0 to 316: a piece of 292 bytes
316 to 540: a picture of 200 bytes
```

A picture that's on the wire is cut as soon as is legal. `next` still returns that piece, and the receiver discards it when the next picture starts. The report counts withdrawn frames in each queue's `withdrawn`, and never as drops, even if their deadlines have passed. There are two limits:
- **A frame that's on the wire and can't be stopped still comes out.** That's any command, or a picture on its last piece that's too short or too far gone to cut. It counts as sent, and not as withdrawn. So one old command can still arrive after its queue is emptied.
- **A cut that's already due for a withdrawn command is still made.** Like any command's cut, it can push the picture's end into another queue's window.

## Giving each camera its own window
A bulk queue's *turn* is an unbroken run of windows that each open its gate or are protected. A frame that would have to be cut for a protected window starts only if it's sure to end within its turn. Otherwise it waits for a turn with enough room, and if there's none, `offer` refuses it as `never_fits`. A queue whose gate is open in every unprotected window has a turn that never ends.

Each of a turn's openings holds as many bytes as it has ticks left, less 24. There are three limits:
- **A later opening of under 143 ticks counts as nothing,** since a cut can leave 119 bytes that can't be cut again.
- **Express traffic isn't counted.** A frame that has started resumes in any window that isn't protected. So a command that cuts it or holds it up can still push its end into another queue's window. To rule that out, open express queues only in protected windows.
- **One stuck picture stops every camera,** even one whose own window has no commands. Commands go first, and every other picture waits for the suspended one, since the receiver has one buffer. So if commands keep taking each opening that's long enough for that picture's next piece, no picture goes at all, however silent the wire is.

For example, take windows of 100 ticks for queue 0, 100 for queues 0 and 7, 100 for none, 110 for queue 1 and 100 for none, with a command at the start of each cycle. A 176-byte picture in queue 0 is cut after 76 bytes. Its other 100 need 124 ticks together, and never get them, so queue 1 sends nothing either. Lay the timetable out in either of these ways to avoid that:
- **Open express queues only in protected windows.** Commands then never hold a picture up, and each camera keeps its own window.
- **Give each cycle an unbroken run of at least 143 ticks in which some bulk queue is open and no express queue is.** A suspended picture can always send a piece there, though it may take that time from another camera.

If a picture does get stuck, `empty` on its queue withdraws it and frees the others. It's the queue of the last bulk transmission that `next` returned, which had bytes `left`.

## Damage on the way
This damage is always caught, whatever the frame holds, and even if it was withdrawn:

| Damage to a packet | What the receiver does | How that's known |
|-|-|-|
| 1 to 64 zero bytes are added to its end | It drops the packet. | Proved |
| One, two or three bits are flipped anywhere in it, and its frame has up to 1,518 bytes | It drops the packet, unless that's a command with flips only in its first six bytes, which still comes out right. So no wrong frame comes out, and no picture becomes a command or the reverse. | Only tested, by a search of every such set of bits |

All other damage is left to chance. That includes four or more flips, flips in a longer frame, other padding, padding and flips in the same packet, and a packet that's cut short. The checksum misses about one random change in four billion to a command, and one in two billion to a piece, which has two right checksums. Those odds don't hold for a forgery, or for a frame that holds its own checksum just where its packet is cut short.

**Commands that swap places on the way come out swapped,** with no fault, since their packets aren't numbered. A command or an uncut picture that arrives twice is delivered twice. If your cable can do either, put a number of your own in each frame.

## Counting lost frames
The receiver's `discarded` counts only the frames that it had begun to stitch, and then gave up. **It can stay 0 while pictures are lost,** so it doesn't show that the cable is sound. It leaves out any frame whose first or only packet was lost or damaged. It also includes pictures that were withdrawn partway, which the cable didn't lose.

To learn the true loss, count the frames that come out of `receive`, as `:express` or `:bulk`. Subtract that from the frames that the port sent, which is the sum of `sent` over `report().queues`. Do it when no packet is on its way. For pictures alone, use just `:bulk` and the bulk queues. `sent` counts a frame once, however it was cut, and leaves out those that were dropped or withdrawn.

## Speed
Picking a transmission looks at one frame in each of the eight queues, and at one precomputed row of the timetable, which it finds in at most eight reads. What the rest of a turn holds is precomputed too. If nothing can go, the port tries the next two changes of the gates, and then skips straight to the first opening or turn that's long enough. The same search tells it when a waiting command will need the wire. So `next` picks at most four times, however long the queues and the timetable are. Before that, it judges the oldest command in each queue that has deadlines, with one more search for each, and it makes at most one drop in a call.

That search takes two hops past any number of equally short openings. If every opening is a little longer than the last, it takes a few dozen, and it never takes more than the frame has ticks.

`stet build bench/main.stet -o tmp/bench && tmp/bench` times offering, sending and receiving together. On one core of a shared machine, a short frame took 75 to 100 ns, and a full-size one about 195. A thousand windows, or a million frames in each queue, made little difference, and a million windows about doubled it at worst. A frame that passes up every opening but one took about 120 ns with 2 windows, and about 200 with a thousand or a million. The timetable pays for that in advance: a million windows take 1 to 1.5 seconds to prepare, and about 1 GB if each is 12,500 ticks long.

With a million commands stale together, a drop took 15 to 20 ns. `promised_time` took under half a second for a million windows, whether the bulk ones had 200 ticks or 200 million, so ask once and keep the answer.

Emptying a queue of a million frames took about a microsecond. It copies at most one frame, which is a picture that it withdraws from the wire.

## Memory
A port takes about 1.4 times `queue_bytes` for each queue that's opened, and allocates it all when it's made. That's 90 KiB each by default, and a program with two queues of 64 MiB took 184 MiB once they were full. A queue that no window opens takes no memory for frames, and nor does one that's never open for the 84 ticks of the shortest frame. Apart from its queues and its timetable, a port has three buffers of about `max_frame` bytes.

## What's proved, in full
These hold for every timetable, and any order of calls. They're about the calls that return: it isn't proved that the port never panics.

- **Protected windows.** No bulk transmission overlaps one, even with the gap that follows it. A frame's first transmission is wholly inside its own gate's opening, and an express frame is never cut.
- **A camera's own window.** A picture is on the wire only while its own gate is open, unless a command that shares a window with it is queued at some time between the picture's start and its end. Commands that go only in protected windows, or in other queues' windows, make no difference.
- **Cuts.** Every transmission carries at least 60 bytes of its frame, and a cut leaves at least 60 more. Its `offset`, `size` and `left` add up to the frame.
- **Packets.** Each packet holds the next bytes of its frame, with the right numbers and checksum, and each queue's frames go oldest first. A frame leaves its queue only when its last byte is sent, `next` reports it dropped, or `empty` counts it. So none is repeated, lost unreported, or both sent and dropped.
- **Emptying.** It takes no ticks, and withdraws all of a queue's frames, but for one on the wire that no legal cut can stop. If it returns 0, nothing has changed. A withdrawn picture frees the wire as soon as is legal, and no other transmission or queue changes. No withdrawn frame comes out of the receiver, whichever packets are lost.
- **The counts.** In the report, a queue's `sent`, `dropped` and `withdrawn`, and the frames that it still holds, add up to the frames that it has accepted. That each frame is in the right one of those counts is only tested.
- **Deadlines.** No command ends after its deadline. One is refused as too late, or dropped, only if no opening would let it end in time once the wire can be free. A refusal changes nothing but the report.
- **Drops.** When the wire is free, `next` first drops any queue's oldest command that can't end in time, higher queues first. A drop gives the command's own queue, deadline and bytes, and takes no ticks.
- **The promise.** A command that's given the promised time is never refused as too late or dropped, whatever the pictures do and whichever queues are emptied, if the port holds no other command and is offered none while it waits.
- **Whole or not at all.** Between a port and a receiver whose buffer is big enough, a frame that's sent comes out byte for byte if none of its pieces was lost, and doesn't come out at all if any was. That's so whatever the frames hold and whichever queues are emptied, unless 2^48 bulk packets in a row are lost.
- **The clock.** A transmission starts no earlier than its frame was offered or the one before it ended, and is returned just as it ends. A cut never takes back bytes that have gone.
- **A command's wait.** No bulk transmission starts at a tick when a queue's oldest command could. One that's already on the wire holds that command up for at most 143 ticks, if its gate stays open for those ticks and then for long enough to send it.
- **A command's opening.** No bulk transmission is on the wire at a tick when a queue's oldest command could start, if that command came before the transmission began, or at least 143 ticks before that tick.
- **No needless silence.** The wire is never silent while a queue's oldest frame fits whole in its gate's opening, or while a piece of the suspended picture fits before the next protected window. But a picture waits while another is suspended, or if its shortest piece would run into a waiting command's opening.
- **Padding.** Any packet that a port sends is dropped if it arrives with 1 to 64 zero bytes after it. That's on the same terms as "Whole or not at all", so each earlier packet was either unchanged or lost.
- **A damaged header.** Whatever happens to the header of a frame's first packet, a receiver with no frame half stitched never takes a picture for a command, a command for a picture, or a piece for a whole frame.
- **The receiver.** It stitches a frame that fits its buffer, however that's legally cut, even with a command after each piece. A piece with a wrong checksum empties the buffer and delivers nothing. So does one that's out of sequence, unless it's a frame's first, which always starts afresh. No packet can make it read or write out of bounds.
- **Work.** `next` always ends, and looks up at most nine ticks in the timetable. `offer`, `next`, `empty` and `receive` never allocate.

There are two gaps that several of those share:
- **Only pictures are proved to make way for a command.** No proof limits how long other commands hold it up, even from a lower queue.
- **The cable may lose packets, but is taken not to change, repeat or reorder them,** except in the rules on padding, a damaged header and the receiver.

**Checked on every call,** with a panic if it's false:
- The timetable finds the right window for a tick, and an opening for each command that it can carry.
- The opening that the port skips to has room for a frame, so `next` needs at most four picks.
- The port stays inside its own buffers.

**Only tested:**
- Which frames `offer` accepts, apart from their deadlines, and which reason comes first. That includes a queue having room again once it's emptied.
- That each accepted frame gets out, unless it's dropped or withdrawn, once the other traffic stops. Until then it can be starved, in the ways that NOTES.md lists.
- The order among express queues and among bulk ones, and the exact byte at which a frame is cut.
- That a frame which has to be cut for a protected window starts as soon as its turn has room for it.
- That a frame also stays inside its own gate when a command shares a window with it, but doesn't hold it up or cut it.
- That the promised time is no longer than NOTES.md defines it to be, and doesn't take longer to work out for longer windows.
- The rest of the report, including the worst waits and wasted time, and the receiver's count of discarded frames.
- That up to three flipped bits are caught. packet.tests tries every such set in each kind of header, with drawn serial numbers. tests/flips.tests searches every set in the rest of the longest packet, by each bit's effect on the checksum, and checks on drawn frames that those effects don't vary. tests/damage.tests mixes flips, padding, losses and emptyings in one run.
- A header's exact bytes, since the proofs read a packet with the receiver's own parser.
- Constant time, beyond the limits on lookups and picks above. test/constant_time.stet fails if 20,000 queued frames, or 20,000 windows in a cycle or in one turn, make a transmission ten times as slow as 8 do. So it does if 20,000 stale commands or windows slow a drop that much, or if 20,000 frames slow an emptying.
- How much memory a port takes (test/memory.stet).

tests/drawn_runs.tests compares the port with a plain one that steps through every tick, on drawn timetables and traffic.
