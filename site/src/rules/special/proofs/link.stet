// Why a link reads back: base64url has no dots, so the text is cut just where it was joined.
part of link

proof fn parses_back(shared: Shared) {
  claim parse(write(shared)) == shared

  packed = pack(shared.layout)
  (things, title) = (codec.base64_url(packed), codec.base64_url(shared.title))
  body = "{shared.par}.{things}.{title}"
  checksum = crc.crc32(0, body)
  cuts_into_fields(write(shared), shared.par, things, title, checksum)
}

proof fn cuts_into_fields(code: Str, par: Int, things: Str, title: Str, checksum: u32) {
  require code == "{par}.{things}.{title}.{checksum}", not things.has('.'), not title.has('.')
  claim fields(code) is some((a, b, c)) and a == "{par}" and b == things and c == title

  prove "{par}.{things}.{title}.{checksum}".cut('.')
    == ("{par}", some("{things}.{title}.{checksum}"))
}
