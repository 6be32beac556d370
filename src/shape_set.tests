type Width = Int where 1 <= it <= 3
type Step = add(List<u8>) | clear

// Spreads a byte over the words, so that many masks differ in only one of them.
fn mask_for(byte: u8, width: Width) -> List<u64> {
  List.filled_by(width, k => if k == width - 1 {
    u64(byte >> (2 * k))
  } else {
    u64((byte >> (2 * k)) & 3)
  })
}

test "it numbers masks as a plain list does" (width: Width, steps: List<Step>) {
  var set = ShapeSet.new(width), model = List<List<u64>>()
  for step in steps {
    match step {
      :add(bytes) => {
        masks = bytes.map(byte => mask_for(byte, width))
        var numbers = List.filled(masks.size, u32(0))
        set.add_all(width, masks.flatten(), edit numbers)
        for mask in masks { model.push_unique(mask) }
        expect numbers.map(number => model[number]) == masks
      }
      :clear => {
        set.clear()
        model.clear()
      }
    }

    expect List.filled_by(set.size, number => set.mask(number).list()) == model
    for byte in 0..256 {
      mask = mask_for(u8(byte), width)
      expect set.find(mask) == model.find(mask)
    }
  }
}

test "no mask is lost as the table grows" {
  var set = ShapeSet.new(1), number = [u32(0)]
  for n in 0..5000 { set.add_all(1, [u64(n) << 40], edit number) }
  for n in 0..5000 { expect set.find([u64(n) << 40]) == n }
}
