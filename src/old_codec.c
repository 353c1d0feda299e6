// Converts between the types of blocks.stet and those of the old codec.
// files: legacy/arl.c legacy/arl.h
// cc: -Ilegacy legacy/arl.c
#include <stdlib.h>
#include <string.h>
#include "arl.h"
#include "stet.h"

struct Unpacker {
  size_t offset;
  size_t size;
  uint8_t file[];
};

static StetOutcome old_codec_pack(Block block, StetOutcome ok(Bytes result)) {
  if (block.samples.size > ARL_MAX_SAMPLES) return stet_fail("the samples don't fit a block");

  struct arl_block old;
  old.run = block.setup.run;
  old.channels = block.setup.channels;
  old.settling = block.setup.settling;
  old.number = block.number;
  old.sample_count = block.samples.size;
  for (size_t i = 0; i < old.sample_count; i++) {
    Sample sample = block.samples.data[i];
    old.samples[i] = (struct arl_sample){.count = sample.count, .range = ARL_NO_MARKER};
    if (sample.marker.is_some) {
      old.samples[i].range = sample.marker.value.range;
      old.samples[i].zero = sample.marker.value.zero;
    }
  }

  uint8_t bytes[ARL_MAX_BLOCK_BYTES];
  size_t size = arl_pack(&old, bytes);
  if (size == 0) return stet_fail("the samples don't fit a block");
  return ok(stet_bytes(bytes, size));
}

static Unpacker *old_codec_Unpacker_open(Bytes file) {
  Unpacker *self = malloc(sizeof *self + file.size);
  if (!self) abort();
  self->offset = 0;
  self->size = file.size;
  if (file.size > 0) memcpy(self->file, file.data, file.size);
  return self;
}

static LocatedOrNone old_codec_Unpacker_next_block(Unpacker *self) {
  struct arl_block old;
  size_t size = arl_unpack(self->file, self->size, &self->offset, &old);
  if (size == 0) return (LocatedOrNone){.is_some = false};

  Sample *samples = stet_allocate(old.sample_count * sizeof *samples);
  for (size_t i = 0; i < old.sample_count; i++) {
    struct arl_sample sample = old.samples[i];
    samples[i].count = sample.count;
    if (sample.range != ARL_NO_MARKER) {
      samples[i].marker = (MarkerOrNone){true, {.range = (Range)sample.range, .zero = sample.zero}};
    }
  }

  Block block = {
      .setup = {.run = old.run, .channels = old.channels, .settling = old.settling},
      .number = old.number,
      .samples = {samples, old.sample_count},
  };
  return (LocatedOrNone){true, {.start = self->offset - size, .end = self->offset, .block = block}};
}

static void old_codec_free_Unpacker(Unpacker *self) { free(self); }
