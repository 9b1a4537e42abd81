import codec

expect parse("col") == Endpoint.dtn("col", "")
expect parse("dtn://col/reports/snow")?.node() == parse("dtn://col/")
expect parse("ipn:7.3")?.node() == Endpoint.ipn(7, 0)
expect codec.hex(Endpoint.ipn(1, 2).encode()) == "8202820102"
expect codec.hex(Endpoint.nowhere.encode()) == "820100"
expect codec.hex(Endpoint.dtn("a", "b").encode()) == "8201652f2f612f62"

test "a malformed name is refused" {
  uri = each("", "a/b", "dtn://", "dtn:///x", "dtn://col", "dtn://a b/", "ipn:7", "ipn:-1.0", "x:1")
  expect parse(uri) is none
}

test "an endpoint reads back from its URI and from its CBOR" (original: Endpoint) {
  expect parse("{original}") == original
  encoded = original.encode()
  var reader = Reader(encoded)
  expect decode(edit reader) == original
  reader.end()
}
