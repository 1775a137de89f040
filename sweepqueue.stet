// An elevator queue for reads and writes on numbered ranges.

pub module
