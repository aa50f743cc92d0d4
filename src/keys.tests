// Alt-[ and Alt-Shift-O are left out, since each is also the start of an arrow.
test "a key that comes right after one with Alt isn't lost" {
  for code in 32..=127 {
    if code is '[' | 'O' { continue }
    for key in "hjklzxprqyn HJKLZXPRQYN".bytes {
      var decoder = Decoder.new()
      expect decoder.read([0x1b, u8(code), key]) == [:key(:char(Char(key)), :plain)]
    }
  }
}
