// A switch port that opens timed gates for urgent frames, and interrupts bulk frames midway for
// them.
//
// Describe the gates with a `Timetable`, and give that to a `Port`. `Port.offer` queues a frame,
// and `Port.next` runs the wire. A `Receiver` turns the packets back into frames. A command
// may have a deadline, and `Timetable.promised_time` says what deadline can always be met.
//
// Time is counted in ticks. A tick is the time that one byte takes on the wire, which is 80 ns at
// 100 Mb/s and 8 ns at 1 Gb/s.

pub module

import ./receiver
import ./report
import ./switch_port
import ./timetable

pub type Queue = timetable.Queue
pub type Window = timetable.Window
pub type Timetable = timetable.Timetable
pub type BadTimetable = timetable.BadTimetable

pub type Tick = switch_port.Tick
pub type Limits = switch_port.Limits
pub type Port = switch_port.Port
pub type Refusal = switch_port.Refusal
pub type Event = switch_port.Event
pub type Transmission = switch_port.Transmission
pub type Drop = switch_port.Drop

pub type Report = report.Report
pub type QueueReport = report.QueueReport

pub type Receiver = receiver.Receiver
pub type Arrival = receiver.Arrival
pub type Fault = receiver.Fault

// The latest tick that a port's clock can reach.
pub const last_tick = switch_port.last_tick
