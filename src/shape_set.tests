type Width = Int where 1 <= it <= 3
type Step = add(List<u8>) | forget(u8) | restart(u8)

// Spreads a byte over the words, so that many masks differ in only one of them.
fn mask_for(byte: u8, width: Width) -> List<u64> {
  List.filled_by(width, k => if k == width - 1 {
    u64(byte >> (2 * k))
  } else {
    u64((byte >> (2 * k)) & 3)
  })
}

// Adds the masks, and returns their positions.
fn ShapeSet.add_these(edit self, masks: [List<u64>]) -> List<u32> {
  var gathered = Batch.new(@width), positions = [u32(0); batch.capacity]
  gathered.gather(masks.flatten(), List.filled_by(masks.size, i => u32(i)))
  @add_all(gathered, edit positions)
  positions[..masks.size]
}

test "it numbers masks as a plain list does" (width: Width, steps: List<Step>) {
  var set = ShapeSet.new(width), model: List<List<u64>> = [mask_for(0, width)], forgotten = 0
  set.restart(model[0])
  for step in steps {
    match step {
      :add(bytes) => {
        masks = Set.of(bytes).keys().map(byte => mask_for(byte, width))
        positions = set.add_these(masks)
        for mask in masks { model.push_unique(mask) }
        expect positions.map(position => model[position]) == masks
      }
      :forget(most) => {
        count = Int(most) % (model.size + 1)
        model.remove_range(0, count)
        forgotten += count
        set.forget_before(forgotten)
      }
      :restart(byte) => {
        (model, forgotten) = ([mask_for(byte, width)], 0)
        set.restart(model[0])
      }
    }

    expect List.filled_by(set.size - forgotten, i => set.mask(forgotten + i).list()) == model
    for byte in 0..256 {
      mask = mask_for(u8(byte), width)
      expect set.find(mask) == model.find(mask).map(position => forgotten + position)
    }
  }
}

test "no mask is lost as the table grows" {
  var set = ShapeSet.new(1)
  set.restart([0])
  for n in 0..5000 { expect set.add_these([[u64(n) << 40]]) == [u32(n)] }
  for n in 0..5000 { expect set.add_these([[u64(n) << 40]]) == [u32(n)] }
  for n in 0..5000 { expect set.find([u64(n) << 40]) == n }
}
