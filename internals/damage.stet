// The ways that an arena can panic. Every index and sum that isn't proved safe leads here.

// Only a block or a mark from elsewhere can make the parts of an arena disagree. proved.stet shows
// that an arena never gets here on its own.
pub fn damaged() -> never {
  panic("the arena was given a block or a mark from another arena with the same id")
}

// A count of bytes, which can't be more than the chunks hold.
pub type ByteCount = Size

pub fn miscounted() -> never { panic("the arena has miscounted its bytes") }

pub inline fn byte_count(total: Int) -> ByteCount { ByteCount.of(total) else miscounted() }
