/* The old packer and unpacker for auto-ranging logger files, which FORMAT.md describes. They deal
 * in raw counts and markers, and know nothing of volts, clipping or settling. */
#ifndef ARL_H
#define ARL_H

#include <stddef.h>
#include <stdint.h>

enum {
  ARL_MAX_CHANNELS = 16,
  ARL_BLOCK_FRAMES = 64,
  ARL_MAX_SAMPLES = ARL_MAX_CHANNELS * ARL_BLOCK_FRAMES,
  ARL_FULL_SCALE = 2047,
  ARL_RANGES = 5,
  ARL_NO_MARKER = -1,
  ARL_HEADER_BYTES = 12,
  ARL_CRC_BYTES = 4,
  /* A sample with a marker takes four words, which is six bytes. */
  ARL_MAX_BLOCK_BYTES = ARL_HEADER_BYTES + 6 * ARL_MAX_SAMPLES + ARL_CRC_BYTES
};

struct arl_sample {
  int count;
  int range; /* ARL_NO_MARKER, unless a marker comes before this sample */
  int zero;
};

struct arl_block {
  uint16_t run;
  uint8_t channels;
  uint8_t settling;
  uint32_t number;
  size_t sample_count;
  struct arl_sample samples[ARL_MAX_SAMPLES];
};

/* Packs a block. Returns its size in bytes, or 0 if the format can't hold it. */
size_t arl_pack(const struct arl_block *block, uint8_t out[ARL_MAX_BLOCK_BYTES]);

/* Unpacks the first sound block at or after *offset, and moves *offset to its end. Returns its
 * size in bytes, or 0 if there are no more. */
size_t arl_unpack(const uint8_t *file, size_t size, size_t *offset, struct arl_block *block);

#endif
