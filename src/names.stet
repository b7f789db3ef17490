// Numbers texts from 0, in the order that they first come. A text of up to 15 bytes, as nearly
// every word is, lives in a key of 16, so it has no allocation and is compared as two numbers.
import ./probes { Probes, mix }

const max_short = 15
const long_mark = 255

// The last byte is a short text's size. Otherwise it's `long_mark`, and the first eight are the
// text's position in `long`.
type Key = [u8; 16]

internal type Names {
  keys: List<Key> = [],
  probes: Probes = Probes(),
  long: Map<Text, u32> = Map(),
}

internal fn Names.new() -> Names { Names {} }

internal inline fn Names.count(self) -> Size { @keys.size }

internal inline fn Names.find(self, text: Str) -> u32? {
  if text.size > max_short { return @long.get(text) }
  (low, high) = halves(text.bytes)
  @probes.find(hash_of(low, high), number => {
    (@keys[number].load_le64(0) == low) & (@keys[number].load_le64(8) == high)
  })
}

// Returns the number of each word in a text, if they all have one.
internal fn Names.find_words(self, text: Str) -> List<u32>? {
  // Their slots are seldom in the processor's cache, so they're all fetched at once.
  var count = 0
  for word in text.words() {
    count += 1
    if word.size > max_short { continue }
    (low, high) = halves(word.bytes)
    @probes.prefetch(hash_of(low, high))
  }

  var numbers = List<u32>()
  numbers.reserve(count)
  for word in text.words() { numbers.push(try @find(word)) }
  numbers
}

internal inline fn Names.intern(edit self, text: Str) -> u32 { @find(text) else @add(text) }

fn Names.add(edit self, text: Str) -> u32 {
  (low, high) = if text.size > max_short {
    @long[text] = u32(@keys.size)
    (u64(@long.size - 1), u64(long_mark) << 56)
  } else {
    halves(text.bytes)
  }

  var key: Key = [0; 16]
  key.store_le64(0, low)
  key.store_le64(8, high)
  @keys.push(key)
  @probes.add(hash_of(low, high), number => {
    hash_of(@keys[number].load_le64(0), @keys[number].load_le64(8))
  })
}

internal inline fn Names.prefetch(self, number: u32) { @keys.prefetch(number) }

internal inline fn Names.text(self, number: u32) -> Str {
  claim @spells(number, result.bytes)

  size = @keys[number][max_short]
  if size == long_mark { return @long.key_at(Int(@keys[number].load_le64(0))) }
  @keys[number][..size].utf8() else panic("a key is made from a text")
}

internal spec fn Names.spells(self, number: u32, spelling: [u8]) -> Bool {
  key = @keys.get(number) else return false
  size = key[max_short]
  if size != long_mark { return size <= key.size and key[..size] == spelling }
  @long.entry_list().get(key.load_le64(0)) is some(entry) and entry.key.bytes == spelling
}

// Returns these texts with a space between each two.
internal fn Names.join(self, numbers: [u32]) -> Text {
  var bytes = List<u8>()
  bytes.reserve(16 * numbers.size)
  for number in numbers {
    size = @keys[number][max_short]
    if size == long_mark {
      bytes.extend(@text(number))
    } else {
      // A copy of a fixed size needs no loop.
      end = bytes.size + size
      bytes.extend(@keys[number])
      bytes.truncate(end)
    }

    bytes.push(' ')
  }

  _ = bytes.pop()
  bytes.into_text() else panic("a key is made from a text")
}

inline fn halves(bytes: [u8]) -> (u64, u64) {
  size = u64(bytes.size) << 56
  if bytes.size <= 8 { return (bytes.load_le64_padded(), size) }
  (bytes.load_le64(0), (bytes.load_le64(bytes.size - 8) >> (8 * (16 - bytes.size))) | size)
}

inline fn hash_of(low: u64, high: u64) -> u64 { mix(low, high *% 0xff51_afd7_ed55_8ccd) }
