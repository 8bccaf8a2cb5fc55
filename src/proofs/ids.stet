// What the hash table of ids has to hold for a lookup to be right.
part of ids

// Whether each id is listed in its bucket, unless that's full.
spec fn is_table_of(ids: [Int], tags: [u16], slots: [Slot]) -> Bool {
  bucket_size <= tags.size <= 1 << 40 and every slot, id in ids {
    (bucket, tag) = bucket_and_tag(id, tags.size / bucket_size)
    is_full(tags, bucket)
      or is_listed(tags, slots, bucket * bucket_size, (bucket + 1) * bucket_size, tag, slot)
  }
}

spec fn is_full(tags: [u16], bucket: Int) -> Bool {
  tags.get((bucket + 1) * bucket_size - 1) is some(tag) and tag != 0
}

spec fn is_listed(tags: [u16], slots: [Slot], start: Int, end: Int, tag: u16, slot: Int) -> Bool {
  any at in start..end {
    tags.get(at) == tag and slots.get(at) is some(listed) and listed == slot
  }
}

spec fn Ids.leads_to(self, at: Int, id: Int) -> Bool {
  @slots.get(at) is some(slot) and @by_slot.get(slot) == id
}

spec fn has_value(items: [Keyed], value: Int) -> Bool {
  any item in items { item.value == value }
}
