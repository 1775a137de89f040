// An elevator queue for reads and writes on numbered ranges.

pub module

import ./core/merging
import ./core/range
import ./core/request

pub type Unit = merging.Unit

pub type MaxGap = merging.MaxGap

pub type MaxSize = merging.MaxSize

pub type Position = range.Position

pub type Range = range.Range
pub type InvalidRange = range.InvalidRange
pub type Kind = request.Kind
pub type RequestId = request.RequestId
pub type Request = request.Request
pub type Limits = merging.Limits
pub type Dispatch = merging.Dispatch
pub type Part = merging.Part
pub type Reply = merging.Reply
pub type Outcome = merging.Outcome
pub type Mismatch = merging.Mismatch
pub type ReadReply<T> = merging.ReadReply<T>
pub type ReadOutcome<T> = merging.ReadOutcome<T>
