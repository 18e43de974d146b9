// Rework gives a drive a new serial. This says which serials are of the same drive.

// A drive that was never reworked is in neither map.
pub type Serials {
  first_by_later: Map<Text, Text> = Map(),
  newest_by_first: Map<Text, Text> = Map(),
}
  claim every _, first in @first_by_later { @newest_by_first.has(first) }
  claim every first, newest in @newest_by_first {
    @first_by_later.get(newest) == first and not @first_by_later.has(first)
  }

pub fn Serials.new() -> Serials {
  claim every serial: Text { result.newest(serial) == serial }

  Serials {}
}

// The serial was given in a rework, or has been replaced in one.
pub spec fn Serials.has(self, serial: Str) -> Bool {
  @first_by_later.has(serial) or @newest_by_first.has(serial)
}

// A drive's first serial never changes, so it suits a key.
pub fn Serials.first(self, serial: Str) -> Str { @first_by_later.get(serial) else serial }

pub fn Serials.newest(self, serial: Str) -> Str { @newest_by_first.get(@first(serial)) else serial }

pub fn Serials.is_former(self, serial: Str) -> Bool { @newest(serial) != serial }

// Gives `serial`, which no drive has had, to the drive whose newest serial is `former`.
pub fn Serials.replace(edit self, former: Str, serial: Str) {
  proved require serial != former and not @has(serial) and not @is_former(former)

  // All of that drive's serials lead to the new one, and no other drive is touched.
  claim every other: Text {
    before = (old self).newest(other)
    @newest(other) == if before == former { serial } else { before }
  }

  claim every other: Text { other == serial or @first(other) == (old self).first(other) }
  claim every other: Text {
    @has(other) == (other == serial or other == former or (old self).has(other))
  }

  first: Text = @first(former)
  @first_by_later[serial] = first
  @newest_by_first[first] = serial
}
