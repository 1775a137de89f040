// What data a store's answer holds, or what all the answers for one request have held so far.
import ./merging { Unit }
import ./request { Kind }

pub type Contents =
  // It's for a write, which has no data and needs none.
  | written
  // It's for a read, which can fail or be retried without data, but can't be done.
  | no_data
  | data(Unit)

pub fn Contents.without_data(kind: Kind) -> Contents {
  match kind {
    :read => :no_data
    :write => :written
  }
}

// Empty data has no unit, so that a job that fails whole needn't be given the right one.
pub fn Contents.of_read<T>(data: [T], unit: Unit) -> Contents {
  if data.is_empty() { :no_data } else { :data(unit) }
}

// Whether both have data, in different units.
pub fn Contents.clashes_with(self, other: Contents) -> Bool {
  self is :data(own) and other is :data(unit) and own != unit
}

// The claims on answers are written in these terms.

pub spec fn Contents.is_for(self, kind: Kind) -> Bool { (self is :written) == (kind == :write) }

pub spec fn Contents.unit(self) -> Unit? {
  if self is :data(unit) { unit } else { none }
}

pub spec fn Contents.items_per_position(self) -> Int {
  match self {
    :data(unit) => unit
    :written | :no_data => 0
  }
}
