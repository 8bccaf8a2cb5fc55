// Names a document in a list of segments by one number, so that it fits where an Int does. The
// segment's position is above the slot.
//
// The specs in proofs/ spell this layout out for themselves, so that a slip here would break them.

pub type Address = Int

const slot_bits = 32

pub inline fn pack(segment: Int, slot: Int) -> Address { (segment << slot_bits) + slot }
pub inline fn segment_of(address: Address) -> Int { address >> slot_bits }
pub inline fn slot_of(address: Address) -> Int { address & ((1 << slot_bits) - 1) }
