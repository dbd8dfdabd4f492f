// A list of bytes whose room is only zeroed once, however often it's emptied and read into.

pub type Buffer { room: List<u8> = [], pub readonly size: Size = 0 } where size <= room.size

pub fn Buffer.new(capacity: Size) -> Buffer {
  var room = List<u8>()
  room.reserve(capacity)
  Buffer { room }
}

pub fn Buffer.bytes(self) -> [u8] { @room[..@size] }

pub fn Buffer.truncate(edit self, size: Size) { @size = min(@size, size) }

pub fn Buffer.extend(edit self, bytes: [u8]) {
  claim @bytes() == (old self).bytes() + bytes

  @extend_by(bytes.size, (edit added) => added.copy_from(bytes))
}

// Adds `count` bytes, all of which `fill` has to set.
pub inline fn Buffer.extend_by<E>(edit self, count: Size, fill: fn(edit [u8]) fails E) {
  end = @size + count
  @room.grow_to(end, 0)
  fill(edit @room[@size..end])
  @size = end
}
