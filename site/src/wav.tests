import codec

test "a file has a standard header, and then each left and right sample in turn" {
  file = encode([0.0, 2.0], [-1.0, 0.0], 32_000)
  riff = "52494646" + "2c000000" + "57415645"
  format = "666d7420" + "10000000" + "0100" + "0200" + "007d0000" + "00f40100" + "0400" + "1000"
  samples = "64617461" + "08000000" + "0000" + "0180" + "ff7f" + "0000"
  expect codec.hex(file) == riff + format + samples
}
