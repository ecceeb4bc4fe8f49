// A line code that keeps ones and zeros in balance, for a link that can't carry a steady level.

pub module

import ./code
import ./coupling
import ./decoder
import ./dining_room
import ./encoder
import ./frame
import ./inbox
import ./kitchen
import ./message
import ./outbox
import ./receiver

pub type Wait = outbox.Wait

pub type Contents = message.Contents

pub type Control = code.Control
pub type Encoder = encoder.Encoder
pub type Decoder = decoder.Decoder
pub type Event = decoder.Event
pub type Fault = decoder.Fault
pub type FaultKind = decoder.FaultKind
pub type Receiver = receiver.Receiver
pub type Arrival = receiver.Arrival
pub type Damage = frame.Damage
pub type Coupling = coupling.Coupling
pub type CouplingOptions = coupling.CouplingOptions
pub type DiningRoom = dining_room.DiningRoom
pub type Report = outbox.Report
pub type OrderTooLarge = outbox.OrderTooLarge
pub type Kitchen = kitchen.Kitchen
pub type Limit = inbox.Limit
pub type Place = inbox.Place
pub type Order = message.Order
