/* The packer trusts a single capture. The first pulse of each size becomes a
 * stored length, and a part only repeats if the last two frames are the same. */
#include <string.h>
#include "ircode.h"

/* An off pulse that's at least this long ends a frame. */
#define GAP_MICROS 6000

struct palette {
  uint32_t lengths[IR_MAX_LENGTHS];
  unsigned count, percent;
};

/* Returns the first length that's near enough, or palette->count. */
static unsigned look_up(const struct palette *palette, uint32_t pulse) {
  unsigned i;

  for (i = 0; i < palette->count; i++) {
    uint32_t length = palette->lengths[i];
    uint64_t error = length > pulse ? length - pulse : pulse - length;
    if (error * 100 <= (uint64_t)pulse * palette->percent) break;
  }
  return i;
}

/* Returns where the frame that has the pulse at `at` begins. */
static size_t frame_start(const uint32_t *pulses, size_t at) {
  at -= at % 2;
  while (at > 0 && pulses[at - 1] < GAP_MICROS) at -= 2;
  return at;
}

static int is_same(const struct palette *palette, const uint32_t *a, const uint32_t *b,
                   size_t count) {
  size_t i;

  for (i = 0; i < count; i++) {
    if (look_up(palette, a[i]) != look_up(palette, b[i])) return 0;
  }
  return 1;
}

static void find_repeat(const struct palette *palette, const uint32_t *pulses, size_t count,
                        size_t *opening, size_t *repeat) {
  size_t last = frame_start(pulses, count - 1), start, size;

  *opening = count;
  *repeat = 0;
  if (last == 0) return;

  /* The last frame has no gap after it, so it's one pulse short. */
  start = frame_start(pulses, last - 1);
  size = last - start;
  if (count - last != size - 1 || !is_same(palette, pulses + start, pulses + last, size - 1)) return;

  while (start >= size && frame_start(pulses, start - 1) == start - size &&
         is_same(palette, pulses + start - size, pulses + start, size)) {
    start -= size;
  }
  *opening = start;
  *repeat = size;
}

static uint8_t *put_number(uint8_t *out, size_t number, unsigned bytes) {
  while (bytes-- > 0) *out++ = (uint8_t)(number >> 8 * bytes);
  return out;
}

enum ir_status ir_add_button(uint8_t *file, size_t *file_size, size_t capacity,
                             const uint32_t *pulses, size_t count, unsigned percent) {
  struct palette palette;
  size_t at = *file_size > 0 ? *file_size : 1, opening, repeat, reference_bytes, end, i;
  unsigned buttons = *file_size > 0 ? file[0] : 0;
  uint8_t *out;

  palette.count = 0;
  palette.percent = percent;
  for (i = 0; i < count; i++) {
    if (look_up(&palette, pulses[i]) < palette.count) continue;
    if (palette.count == IR_MAX_LENGTHS) return IR_TOO_MANY_LENGTHS;
    palette.lengths[palette.count++] = pulses[i];
  }

  find_repeat(&palette, pulses, count, &opening, &repeat);
  reference_bytes = (opening + repeat + 1) / 2;
  end = at + IR_HEADER_BYTES + palette.count * IR_LENGTH_BYTES + reference_bytes;
  if (buttons == IR_MAX_BUTTONS || opening + repeat > IR_MAX_PULSES || end > capacity) {
    return IR_NO_ROOM;
  }

  out = put_number(file + at, palette.count, 1);
  out = put_number(out, opening, 2);
  out = put_number(out, repeat, 2);
  for (i = 0; i < palette.count; i++) out = put_number(out, palette.lengths[i], IR_LENGTH_BYTES);
  memset(out, 0, reference_bytes);
  for (i = 0; i < opening + repeat; i++) {
    out[i / 2] |= (uint8_t)(look_up(&palette, pulses[i]) << (i % 2 == 0 ? 4 : 0));
  }

  file[0] = (uint8_t)(buttons + 1);
  *file_size = end;
  return IR_OK;
}
