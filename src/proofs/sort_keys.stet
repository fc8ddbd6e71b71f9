part of sort_keys

proof fn tag_names_maker(stem: [u8], device: Size) {
  require stem.last() is some('a'..='z')
  claim maker_of(stem + signed_decimal(device)) == device

  int_reads_back(device, 0)
  prove tag_start(stem + signed_decimal(device)) == stem.size
  prove (stem + signed_decimal(device))[stem.size..] == signed_decimal(device)
}

// A key may lose its maker along with its start, but the dot keeps it from gaining another.
pub proof fn new_start_forges_no_maker(start: [u8], key: [u8], cut: Int) {
  require 0 <= cut <= key.size

  spec changed = start + [dot] + key[cut..]
  claim maker_of(changed) is none or maker_of(changed) == maker_of(key)

  if maker_of(changed) is not none {
    prove tag_start(changed) > start.size + 1
    prove tag_start(changed) - start.size - 1 + cut == tag_start(key)
    prove changed[tag_start(changed)..] == key[tag_start(key)..]
  }
}
