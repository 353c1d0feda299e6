/* The old command. `arltool pack` turns a listing into a logger file, and `arltool unpack` lists
 * the sound blocks of one. Both read standard input and write standard output.
 *
 * A listing has a heading, and then a line for each frame. A marker is written as [RANGE,ZERO]:
 *
 *     run 7 channels 2 settling 2
 *     [2V,3]120 [20mV,0]-5
 *     121 -4
 *
 * A damaged file's listing also has a line `damage` wherever its blocks don't carry straight on,
 * and can't be packed. Nor can a listing whose last nonblank line has no LF.
 */
#include <ctype.h>
#include <errno.h>
#include <stdio.h>
#include <stdlib.h>
#include <string.h>

#include "arl.h"

static const char *const range_names[ARL_RANGES] = {"20mV", "200mV", "2V", "20V", "200V"};

static void complain(const char *message) { fprintf(stderr, "arltool: %s\n", message); }

static void die(const char *message) {
  complain(message);
  exit(1);
}

/* Returns all of standard input, followed by a zero byte. */
static char *read_input(size_t *size) {
  char *input = NULL;
  *size = 0;
  for (size_t room = 65536;; room *= 2) {
    input = realloc(input, room + 1);
    if (!input) die("out of memory");
    *size += fread(input + *size, 1, room - *size, stdin);
    if (*size < room) break;
  }
  if (ferror(stdin)) die("can't read the input");
  input[*size] = 0;
  return input;
}

static void skip_spaces(char **text) { *text += strspn(*text, " \t\r"); }

static void skip_blank_lines(char **text) { *text += strspn(*text, " \t\r\n"); }

static int is_line_over(char **text, const char *end) {
  skip_spaces(text);
  return *text == end || **text == '\n';
}

static void end_line(char **text, const char *end) {
  if (!is_line_over(text, end)) die("expected the end of the line");
  skip_blank_lines(text);
}

static int accept(char **text, const char *word) {
  skip_spaces(text);
  if (strncmp(*text, word, strlen(word)) != 0) return 0;
  *text += strlen(word);
  return 1;
}

/* Reads `prefix`, and then a number from `low` to `high`. */
static int read_number(char **text, const char *prefix, int low, int high) {
  if (!accept(text, prefix)) die("a heading or a marker is malformed");
  skip_spaces(text);
  char *start = *text;
  errno = 0;
  long number = strtol(start, text, 10);

  /* strtol would look for a number on the next line too. */
  if (*text == start || isspace((unsigned char)*start)) die("expected a number");
  if (errno != 0 || number < low || number > high) die("a number is out of range");
  return (int)number;
}

static struct arl_sample read_sample(char **text) {
  struct arl_sample sample = {0, ARL_NO_MARKER, 0};
  if (accept(text, "[")) {
    for (sample.range = 0; !accept(text, range_names[sample.range]);) {
      if (++sample.range == ARL_RANGES) die("there's no such range");
    }
    sample.zero = read_number(text, ",", -ARL_FULL_SCALE, ARL_FULL_SCALE);
    if (!accept(text, "]")) die("a marker isn't closed");
  }
  sample.count = read_number(text, "", -ARL_FULL_SCALE, ARL_FULL_SCALE);
  if (**text != 0 && !isspace((unsigned char)**text)) die("expected a space after a sample");
  return sample;
}

static int is_full(const struct arl_block *block) {
  return block->sample_count == (size_t)block->channels * ARL_BLOCK_FRAMES;
}

static void write_block(struct arl_block *block) {
  uint8_t bytes[ARL_MAX_BLOCK_BYTES];
  size_t size = arl_pack(block, bytes);
  if (size == 0) abort(); /* The listing's numbers and frames were checked as it was read. */
  fwrite(bytes, 1, size, stdout);
  block->number++;
  block->sample_count = 0;
}

static int has_damage_line(char *text, const char *end) {
  /* A good listing has no `d` at all, which is much quicker to see than going through its lines. */
  if (!memchr(text, 'd', (size_t)(end - text))) return 0;

  for (;; text++) {
    if (accept(&text, "damage") && is_line_over(&text, end)) return 1;
    text = memchr(text, '\n', (size_t)(end - text));
    if (!text) return 0;
  }
}

/* Whether the last line that isn't blank has no LF, so that its last number may have lost digits. */
static int is_cut_short(char *text, size_t size) {
  char *last_line = text + size;
  while (last_line > text && last_line[-1] != '\n') last_line--;
  return !is_line_over(&last_line, text + size);
}

static void pack(char *text, const char *end) {
  if (has_damage_line(text, end)) die("the listing is of a damaged file");
  if (is_cut_short(text, (size_t)(end - text))) die("the listing is cut short");

  struct arl_block block = {0};
  skip_blank_lines(&text);
  block.run = (uint16_t)read_number(&text, "run", 0, UINT16_MAX);
  block.channels = (uint8_t)read_number(&text, "channels", 1, ARL_MAX_CHANNELS);
  block.settling = (uint8_t)read_number(&text, "settling", 0, UINT8_MAX);
  end_line(&text, end);

  while (text < end) {
    for (int channel = 0; channel < block.channels; channel++) {
      block.samples[block.sample_count++] = read_sample(&text);
    }
    end_line(&text, end);
    if (is_full(&block)) write_block(&block);
  }

  /* No file is healthy without its short last block, so every refusal has to come before this. */
  write_block(&block);
}

static void list_frames(const struct arl_block *block) {
  for (size_t i = 0; i < block->sample_count; i++) {
    const struct arl_sample *sample = &block->samples[i];
    if (sample->range != ARL_NO_MARKER) printf("[%s,%d]", range_names[sample->range], sample->zero);
    printf("%d%c", sample->count, (i + 1) % block->channels == 0 ? '\n' : ' ');
  }
}

/* Whether `block` is the one after `last` in a recording. A block's number doesn't wrap around. */
static int comes_next(const struct arl_block *last, const struct arl_block *block) {
  return is_full(last) && block->number == (uint64_t)last->number + 1 && block->run == last->run &&
         block->channels == last->channels && block->settling == last->settling;
}

/* Lists every sound block, and returns whether the file is damaged. */
static int unpack(const uint8_t *file, size_t size) {
  struct arl_block block, last = {0};
  size_t offset = 0, last_end = 0, block_size;
  int is_first = 1, is_damaged = 0;
  for (; (block_size = arl_unpack(file, size, &offset, &block)) > 0; is_first = 0) {
    if (is_first) printf("run %d channels %d settling %d\n", block.run, block.channels, block.settling);
    int is_in_order = is_first ? block.number == 0 : comes_next(&last, &block);
    if (!is_in_order || offset - block_size != last_end) {
      puts("damage");
      is_damaged = 1;
    }
    list_frames(&block);
    last = block;
    last_end = offset;
  }

  if (is_first || is_full(&last) || last_end != size) {
    puts("damage");
    is_damaged = 1;
  }
  return is_damaged;
}

int main(int argc, char **argv) {
  int is_pack = argc == 2 && strcmp(argv[1], "pack") == 0;
  int is_unpack = argc == 2 && strcmp(argv[1], "unpack") == 0;
  if (!is_pack && !is_unpack) die("usage: arltool pack|unpack < INPUT > OUTPUT");

  size_t size;
  char *input = read_input(&size);
  if (is_pack) pack(input, input + size);
  int is_damaged = is_unpack && unpack((const uint8_t *)input, size);
  free(input);

  int is_output_lost = fflush(stdout) != 0 || ferror(stdout);
  if (is_damaged) complain("the file is damaged");
  if (is_output_lost) complain("can't write the output");
  return is_damaged || is_output_lost;
}
