// Rework gives a drive a new serial. This says which serials are of the same drive.

// A drive that was never reworked is in neither map.
pub type Serials {
  first_by_later: Map<Text, Text> = Map(),
  newest_by_first: Map<Text, Text> = Map(),
}

pub fn Serials.new() -> Serials { Serials {} }

// A drive's first serial never changes, so it suits a key.
pub fn Serials.first(self, serial: Str) -> Str { @first_by_later.get(serial) else serial }

pub fn Serials.newest(self, serial: Str) -> Str { @newest_by_first.get(@first(serial)) else serial }

pub fn Serials.is_former(self, serial: Str) -> Bool { @newest(serial) != serial }

// Gives `serial`, which no drive has had, to the drive whose newest serial is `former`.
pub fn Serials.replace(edit self, former: Str, serial: Str) {
  first: Text = @first(former)
  @first_by_later[serial] = first
  @newest_by_first[first] = serial
}
