// A playout engine whose threads prepare upcoming audio in order of need.

pub module

import ./engine/handover
import ./engine/order
import ./engine/plan

pub type Length = order.Length

pub type Track = order.Track
pub type Block = order.Block
pub type Place = order.Place
pub type Edit = order.Edit
pub type Refusal = order.Refusal
pub type Counts = plan.Counts
pub type Openings = plan.Openings
pub type Output = handover.Output
