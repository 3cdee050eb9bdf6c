#include "ircode.h"

struct record {
  unsigned length_count, opening, repeat;
  const uint8_t *lengths, *references;
  size_t size;
};

/* Returns 0 if the record doesn't fit in the `left` bytes at `at`. */
static int read_record(const uint8_t *at, size_t left, struct record *record) {
  size_t references_start;

  if (left < IR_HEADER_BYTES) return 0;
  record->length_count = at[0];
  record->opening = (unsigned)at[1] << 8 | at[2];
  record->repeat = (unsigned)at[3] << 8 | at[4];

  references_start = IR_HEADER_BYTES + record->length_count * IR_LENGTH_BYTES;
  record->size = references_start + (record->opening + record->repeat + 1) / 2;
  if (record->size > left) return 0;
  record->lengths = at + IR_HEADER_BYTES;
  record->references = at + references_start;
  return 1;
}

static unsigned reference_at(const struct record *record, unsigned place) {
  uint8_t pair = record->references[place / 2];
  return place % 2 == 0 ? pair >> 4 : pair & 15;
}

static int is_playable(const struct record *record) {
  unsigned place, count = record->opening + record->repeat;

  if (count == 0 || record->length_count > IR_MAX_LENGTHS) return 0;
  for (place = 0; place < count; place++) {
    if (reference_at(record, place) >= record->length_count) return 0;
  }
  return 1;
}

static void send_part(const struct record *record, unsigned start, unsigned count,
                      ir_send_fn *send, void *context) {
  unsigned place;

  for (place = start; place < start + count; place++) {
    const uint8_t *length = record->lengths + reference_at(record, place) * IR_LENGTH_BYTES;
    send(context, place % 2 == 0, (uint32_t)length[0] << 16 | (uint32_t)length[1] << 8 | length[2]);
  }
}

enum ir_status ir_expand(const uint8_t *file, size_t file_size, unsigned button,
                         uint32_t repeats, ir_send_fn *send, void *context) {
  struct record record;
  size_t at = 1;
  unsigned number;

  if (file_size == 0) return IR_DAMAGED;
  if (button >= file[0]) return IR_NO_SUCH_BUTTON;
  for (number = 0; number <= button; number++) {
    if (!read_record(file + at, file_size - at, &record)) return IR_DAMAGED;
    at += record.size;
  }
  if (!is_playable(&record)) return IR_DAMAGED;

  send_part(&record, 0, record.opening > 0 ? record.opening : record.repeat, send, context);
  while (repeats-- > 0) send_part(&record, record.opening, record.repeat, send, context);
  return IR_OK;
}
