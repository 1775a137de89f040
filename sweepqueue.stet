// An elevator queue for reads and writes on numbered ranges.

pub module

import ./core/range
import ./core/request

pub type Position = range.Position

pub type Range = range.Range
pub type InvalidRange = range.InvalidRange
pub type Kind = request.Kind
pub type RequestId = request.RequestId
pub type Request = request.Request
