// Why a link reads back: base64url has no dots, so the text is cut just where it was joined.
part of link

proof fn parses_back(shared: Shared) {
  claim parse(write(shared)) == shared

  packed = pack(shared.layout)
  (things, title) = (codec.base64_url(packed), codec.base64_url(shared.title))
  codec.base64_round_trip(packed, codec.base64_url_safe)
  codec.base64_round_trip(shared.title, codec.base64_url_safe)
  prove not things.has('.') and not title.has('.')
  prove codec.from_base64_exact(things, codec.base64_url_safe) == packed
  prove codec.from_base64_exact(title, codec.base64_url_safe) is some(bytes)
    and bytes == shared.title.bytes
  prove unpack(packed) == shared.layout
  body = "{shared.par}.{things}.{title}"
  checksum = crc.crc32(0, body)
  prove write(shared) == "{shared.par}.{things}.{title}.{checksum}"
  cuts_into_fields(write(shared), shared.par, things, title, checksum)
  prove "{shared.par}".to_int() == shared.par
  prove shared.title.bytes.utf8() == shared.title
}

proof fn cuts_into_fields(code: Str, par: Int, things: Str, title: Str, checksum: u32) {
  require code == "{par}.{things}.{title}.{checksum}", not things.has('.'), not title.has('.')
  claim fields(code) is some((a, b, c)) and a == "{par}" and b == things and c == title

  prove "{par}.{things}.{title}.{checksum}".cut('.')
    == ("{par}", some("{things}.{title}.{checksum}"))
  prove "{things}.{title}.{checksum}".cut('.') == (things, some("{title}.{checksum}"))
  prove "{title}.{checksum}".cut('.').0 == title
}
