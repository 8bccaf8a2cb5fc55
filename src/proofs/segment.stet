// How a merge's list of origins leads to each text.
part of segment

spec fn points_back(origins: [Int], new_slots: [Slot], input: Int) -> Bool {
  every slot, new_slot in new_slots {
    new_slot == no_slot or (new_slot < origins.size and origins[new_slot] == (input << 32) + slot)
  }
}

spec fn text_from(inputs: [read Segment], origin: Int) -> [u8] {
  if inputs.get(origin >> 32) is some(input) { input.text_at(origin & 0xffff_ffff) } else { [] }
}

spec fn are_from(texts: [Frozen<Text>], inputs: [read Segment], origins: [Int]) -> Bool {
  texts.size <= origins.size
    and every slot, text in texts { text.value == text_from(inputs, origins[slot]) }
}
