// Keeps a long text in the tab's storage, which holds about 5 MB. Thousands of reports can be more
// than that, but they're so alike that they compress well.
import browser
import codec

// A shorter text is kept as it is, which takes no wait.
const longest_plain = 1_000_000

fn packed_key(key: Str) -> Text { "{key}.gz" }

// Returns false if there's no room, and then no older text is left under the key.
pub fn keep(key: Str, text: Str) -> Bool {
  is_plain = text.size <= longest_plain
  value: Text = if is_plain { text } else { codec.base64(await gzipped(text)) }
  _ = Storage.set(:session, key, none)
  _ = Storage.set(:session, packed_key(key), none)
  text.is_empty()
    or Storage.set(:session, if is_plain { Text(key) } else { packed_key(key) }, value)
}

pub fn kept(key: Str) -> Text? {
  packed = Storage.get(:session, packed_key(key)) else return Storage.get(:session, key)
  bytes = try codec.from_base64(packed)
  stream = Blob([Uint8Array(bytes)]).stream().pipe_through(DecompressionStream(:gzip))
  await Response(stream).text() catch _ { return none }
}

fn gzipped(text: Str) -> List<u8> {
  stream = Blob([text]).stream().pipe_through(CompressionStream(:gzip))
  (await Response(stream).array_buffer()).list()
}
