// A file that's written once, and read a piece at a time. Each block ends with a checksum, so a
// search can trust the few blocks that it reads without going through the rest.
import crc
import io

// Saved files depend on these numbers.
const block_size = 1024
const checksum_size = 4
const payload_size = block_size - checksum_size

// A checksum of a file's whole contents, which each block's checksum starts from. It tells the
// file's own blocks from those of another version, or of another store's.
pub type Fingerprint = u32

// Stands in for the fingerprint of a file that was saved before there were any.
pub const no_fingerprint: Fingerprint = 0

pub data Damaged { file: Text }

Damaged is Shown {
  fn text(self) -> LogLine { "{@file} is damaged" }
}

// A run of bytes in a file's contents.
pub data Extent { start: Size, size: Size }

pub spec fn Extent.is_inside(self, outer: Extent) -> Bool {
  outer.start <= @start and @start + @size <= outer.start + outer.size
}

// These bytes are what the contents have in this extent.
pub spec fn Extent.holds(self, contents: [u8], part: [u8]) -> Bool {
  @start + @size <= contents.size and contents[@start..@start + @size] == part
}

// Returns up to `max_size` bytes of this extent, from `offset` on.
pub fn Extent.part(self, offset: Size, max_size: Size) -> Extent {
  require offset <= @size
  claim result.is_inside(self)

  Extent { start: @start + offset, size: min(max_size, @size - offset) }
}

// `size` is that of the contents, without the checksums.
pub type BlockFile {
  file: io.File,
  pub readonly id: Int,
  pub readonly fingerprint: Fingerprint,
  pub readonly size: Size,
}

// Covering more than the payload exposes a block that's in the wrong place or the wrong file, and a
// file that was cut between two blocks.
fn checksum(
  id: Int,
  fingerprint: Fingerprint,
  contents_size: Size,
  block_index: Int,
  payload: [u8],
) -> u32 {
  var place = List<u8>()
  for number in [id, contents_size, block_index] { place.put_le_i64(number) }
  crc.crc32c(crc.crc32c(fingerprint, place), payload)
}

// Saves the file durably, all or nothing. It can only be opened with the same `id`, and the
// fingerprint that's returned.
pub fn save(path: Path, id: Int, contents: [u8]) -> Fingerprint {
  require not contents.is_empty()
  claim if succeeds { io.save_with(path: path, durable: true) returned _ }

  fingerprint = crc.crc32c(0, contents)
  io.save_with(
    path,
    add => for index in 0..contents.size.ceil_div(payload_size) {
      payload = contents[index * payload_size..].first_items(payload_size)
      add(payload)
      add(checksum(id, fingerprint, contents.size, index, payload).le_bytes())
    },
  )

  fingerprint
}

fn open(path: Path, id: Int, fingerprint: Fingerprint) -> BlockFile {
  from_file(io.open(path), id, fingerprint)
}

pub fn from_file(take file: io.File, id: Int, fingerprint: Fingerprint) -> BlockFile {
  file_size = file.size()
  size = file_size - file_size.ceil_div(block_size) * checksum_size
  if size <= 0 { fail Damaged { file: file.name } }
  BlockFile { file, id, fingerprint, size }
}

// Opens a file whose fingerprint isn't recorded anywhere, by going through all of it. That can't
// show whose file it is, but its blocks still have to come from one save.
pub fn open_unrecorded(path: Path, id: Int) -> BlockFile {
  var opened = open(path, id, no_fingerprint)
  _ = opened.read_block(0) catch Damaged(_) {
    opened.fingerprint = fingerprint_of_blocks(opened.file.read_all())
  }

  opened
}

fn fingerprint_of_blocks(blocks: [u8]) -> Fingerprint {
  var fingerprint: Fingerprint = 0
  for block in blocks.chunks(block_size) {
    // A file that was cut short may end with less than a checksum.
    fingerprint = crc.crc32c(fingerprint, block[..max(block.size - checksum_size, 0)])
  }

  fingerprint
}

pub fn BlockFile.damaged(self) -> Damaged { Damaged { file: @file.name } }

// Each read of the file with this id has so far agreed with `contents`. A proof can't know that of
// a disk, so it's the condition of the claims about what's read. The checksums are there to enforce
// it.
pub spec fn reads_as(id: Int, contents: [u8]) -> Bool {
  every BlockFile.read(file, extent) returned found {
    file.id != id or (file.size == contents.size and extent.holds(contents, found))
  }
}

pub fn BlockFile.read(self, extent: Extent) -> List<u8> {
  claim if succeeds { result.size == extent.size }

  if extent.start + extent.size > @size { fail @damaged() }
  var found = List<u8>()
  while found.size < extent.size {
    at = extent.start + found.size
    payload = @read_block(at / payload_size)
    found.extend(payload[at % payload_size..].first_items(extent.size - found.size))
  }

  found
}

pub fn BlockFile.read_all(self) -> List<u8> { @read(Extent { start: 0, size: @size }) }

pub fn BlockFile.verify(self) {
  for index in 0..@size.ceil_div(payload_size) { _ = @read_block(index) }
}

fn BlockFile.read_block(self, index: Int) -> List<u8> {
  size = min(payload_size, @size - index * payload_size)
  var block = @file.read_exact(index * block_size, size + checksum_size) else fail @damaged()
  if block.load_le32(size) != checksum(@id, @fingerprint, @size, index, block[..size]) {
    fail @damaged()
  }

  block.truncate(size)
  block
}
