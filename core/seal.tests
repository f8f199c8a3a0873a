test "contents come out as they went in" (contents: List<u8>) {
  expect unseal(seal(contents)) == contents
}

test "a save that's cut short, lengthened or changed in any byte is refused" {
  save = seal(each("", "contents"))
  for at in 0..save.size {
    expect unseal(save[..at]) fails _
    var changed = copy save
    for flips in 1..=255 {
      changed[at] = save[at] ^ u8(flips)
      expect unseal(changed) fails _
    }
  }

  expect unseal(save + [0]) fails :wrong_size
}

test "a refusal says why" {
  var save = seal("contents")
  expect unseal("some other file, which is long enough") fails :not_a_save
  expect unseal(save[..save.size - 1]) fails :wrong_size
  save[20] = 0
  expect unseal(save) fails :damaged
  save[11] = 2
  expect unseal(save) fails :unknown_version(2)
}
