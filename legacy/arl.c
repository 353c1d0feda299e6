#include "arl.h"

enum { SYNC = 0xa55a, ESCAPE = 0x800 };

/* CRC-32, four bits at a time. */
static uint32_t checksum(const uint8_t *bytes, size_t size) {
  static const uint32_t table[16] = {
      0x00000000, 0x1db71064, 0x3b6e20c8, 0x26d930ac, 0x76dc4190, 0x6b6b51f4,
      0x4db26158, 0x5005713c, 0xedb88320, 0xf00f9344, 0xd6d6a3e8, 0xcb61b38c,
      0x9b64c2b0, 0x86d3d2d4, 0xa00ae278, 0xbdbdf21c};
  uint32_t crc = 0xffffffff;
  for (size_t i = 0; i < size; i++) {
    crc ^= bytes[i];
    crc = (crc >> 4) ^ table[crc & 15];
    crc = (crc >> 4) ^ table[crc & 15];
  }
  return ~crc;
}

static void put_number(uint8_t *at, int size, uint32_t number) {
  for (int i = 0; i < size; i++) at[i] = (uint8_t)(number >> 8 * (size - 1 - i));
}

static uint32_t get_number(const uint8_t *at, int size) {
  uint32_t number = 0;
  for (int i = 0; i < size; i++) number = number << 8 | at[i];
  return number;
}

/* Words have to be put in order, since an odd one shares a byte with the one before it. */
static void put_word(uint8_t *words, size_t index, int value) {
  unsigned word = (unsigned)value & 0xfff;
  uint8_t *at = words + index * 3 / 2;
  if (index % 2 == 0) {
    at[0] = (uint8_t)(word >> 4);
    at[1] = (uint8_t)(word << 4);
  } else {
    at[0] |= (uint8_t)(word >> 8);
    at[1] = (uint8_t)word;
  }
}

static int get_word(const uint8_t *words, size_t index) {
  const uint8_t *at = words + index * 3 / 2;
  return index % 2 == 0 ? at[0] << 4 | at[1] >> 4 : (at[0] & 15) << 8 | at[1];
}

static size_t bytes_for(size_t word_count) { return (word_count * 3 + 1) / 2; }

static int to_signed(int word) { return word >= 0x800 ? word - 0x1000 : word; }

static int is_count(int value) { return -ARL_FULL_SCALE <= value && value <= ARL_FULL_SCALE; }

static int is_valid(const struct arl_block *block) {
  if (block->channels < 1 || block->channels > ARL_MAX_CHANNELS) return 0;
  if (block->sample_count % block->channels != 0) return 0;
  if (block->sample_count / block->channels > ARL_BLOCK_FRAMES) return 0;

  for (size_t i = 0; i < block->sample_count; i++) {
    const struct arl_sample *sample = &block->samples[i];
    if (!is_count(sample->count)) return 0;
    if (sample->range == ARL_NO_MARKER) continue;
    if (sample->range < 0 || sample->range >= ARL_RANGES || !is_count(sample->zero)) return 0;
  }
  return 1;
}

size_t arl_pack(const struct arl_block *block, uint8_t out[ARL_MAX_BLOCK_BYTES]) {
  if (!is_valid(block)) return 0;

  uint8_t *words = out + ARL_HEADER_BYTES;
  size_t word_count = 0;
  for (size_t i = 0; i < block->sample_count; i++) {
    const struct arl_sample *sample = &block->samples[i];
    if (sample->range != ARL_NO_MARKER) {
      put_word(words, word_count++, ESCAPE);
      put_word(words, word_count++, sample->range);
      put_word(words, word_count++, sample->zero);
    }
    put_word(words, word_count++, sample->count);
  }

  put_number(out, 2, SYNC);
  put_number(out + 2, 2, block->run);
  out[4] = block->channels;
  out[5] = block->settling;
  put_number(out + 6, 4, block->number);
  put_number(out + 10, 2, (uint32_t)word_count);

  size_t checked = ARL_HEADER_BYTES + bytes_for(word_count);
  put_number(out + checked, ARL_CRC_BYTES, checksum(out, checked));
  return checked + ARL_CRC_BYTES;
}

/* Returns the size of the sound block that starts at `bytes`, or 0 if none does. */
static size_t unpack_here(const uint8_t *bytes, size_t size, struct arl_block *block) {
  if (size < ARL_HEADER_BYTES || get_number(bytes, 2) != SYNC) return 0;

  size_t word_count = get_number(bytes + 10, 2);
  size_t checked = ARL_HEADER_BYTES + bytes_for(word_count);
  size_t block_size = checked + ARL_CRC_BYTES;
  if (block_size > ARL_MAX_BLOCK_BYTES || block_size > size) return 0;
  if (word_count % 2 == 1 && (bytes[checked - 1] & 15) != 0) return 0;
  if (get_number(bytes + checked, ARL_CRC_BYTES) != checksum(bytes, checked)) return 0;

  block->run = (uint16_t)get_number(bytes + 2, 2);
  block->channels = bytes[4];
  block->settling = bytes[5];
  block->number = get_number(bytes + 6, 4);
  block->sample_count = 0;

  const uint8_t *words = bytes + ARL_HEADER_BYTES;
  for (size_t i = 0; i < word_count; i++) {
    struct arl_sample sample = {0, ARL_NO_MARKER, 0};
    if (get_word(words, i) == ESCAPE) {
      if (word_count - i < 4) return 0;
      sample.range = get_word(words, i + 1);
      sample.zero = to_signed(get_word(words, i + 2));
      i += 3;
    }
    sample.count = to_signed(get_word(words, i));
    if (block->sample_count == ARL_MAX_SAMPLES) return 0;
    block->samples[block->sample_count++] = sample;
  }
  return is_valid(block) ? block_size : 0;
}

size_t arl_unpack(const uint8_t *file, size_t size, size_t *offset, struct arl_block *block) {
  for (; *offset < size; ++*offset) {
    size_t block_size = unpack_here(file + *offset, size - *offset, block);
    if (block_size > 0) {
      *offset += block_size;
      return block_size;
    }
  }
  return 0;
}
